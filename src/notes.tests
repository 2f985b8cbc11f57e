import test_tabs { css }
import server/scenarios { anonymous }
import server/two_worlds
import ./main { play }
import ./helpers/actions { accepting }
import ./helpers/campaigns { campaign }
import ./helpers/users { signed_in }

test "a game master keeps notes that nobody else can read or change" with scenarios, test_tabs {
  play(() => {
    it = campaign()
    tab = it.gia.open_tab("/sessions/{it.tower}")
    tab.type("Private notes", "The wizard is a goose.")
    tab.click("Save notes")
    expect it.gia.open_tab("/sessions/{it.tower}", browser: "phone").value("Private notes")
      == "The wizard is a goose."

    for other in [copy it.ann, copy it.hal, signed_in("admin")] {
      expect other.open_tab("/sessions/{it.tower}").count(css("textarea")) == 0
      expect other.send(Server.notes.text_of(it.tower)) fails e and e.kind is :forbidden
      expect other.send(Server.notes.save(it.tower, Edit.of("", "Mine"))) fails e
        and e.kind is :forbidden
    }
  })
}

test "nothing tells anyone else whether a session has notes" with scenarios {
  set_time_limit(5m)
  two_worlds.run(play, worlds => {
    (it, admin) = (campaign(), signed_in("admin"))
    _ = worlds.secretly(
      owner: it.gia,
      outsiders: [it.ann, it.hal, admin, anonymous()],
      () => it.gia.post_call(Server.notes.save(it.tower, Edit.of("", "goose"))),
    )

    // The test can't make up this write. Its replies are compared too.
    call = accepting(it.hal)
    expect [it.ann, it.hal, admin, anonymous()].map(outsider => outsider.post_call(call).status())
      == [200, 200, 200, 401]
  })
}
