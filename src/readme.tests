// The example in README.md, step by step.
import test_tabs { css, open_tab }
import server/scenarios
import ./main { play }
import ./helpers/users { join_by_form, sign_in_by_form }

test "the README's example goes from an empty server to an accepted plan"
    with scenarios, test_tabs {
  play(() => {
    admin = open_tab("/")
    sign_in_by_form(admin, "admin", "a-password")
    for (title, destination, evening, days, covered) in [
      ("The Barrow", "Barrow Downs", "2027-03-08", "5", "1–5 Deepfrost 1000"),
      ("The Ferry", "Saltmere", "2027-03-15", "3", "6–8 Deepfrost 1000"),
    ] {
      admin.click("Post a session")
      admin.type("Title", title)
      admin.type("Destination", destination)
      admin.type("Evening", evening)
      admin.type("Days it lasts", days)
      admin.click("Post it")
      expect admin.texts(css(".story .big-date")) == [covered]
      admin.click("Board")
    }

    ann = open_tab("/", browser: "private")
    join_by_form(ann, "ann")
    for button in ["Characters", "New character"] { ann.click(button) }
    ann.type("Name", "Wren")
    ann.click("Create")
    for title in ["The Barrow", "The Ferry"] {
      for button in ["Board", title, "Sign up Wren"] { ann.click(button) }
    }

    for button in ["The Barrow", "Extend"] { admin.click(button) }
    admin.type("Extra days", "2")
    admin.click("Extend it")
    admin.click(css("nav a[href='/flags']"))
    expect admin.texts(css(".shift, .flagged-session a, .reasons li")) == [
      "From 6–8 Deepfrost 1000 to 8–10 Deepfrost 1000, for Wren",
      "The Ferry",
      "Wren would be in two places on 6–7 Deepfrost 1000, which “The Barrow” also covers.",
    ]

    for button in ["Accept my moves…", "Accept"] { admin.click(button) }
    expect admin.is_visible("Everyone fits on both calendars.")
    admin.click("Board")
    expect admin.texts(css(".session-card .story-days"))
      == ["1–7 Deepfrost 1000", "8–10 Deepfrost 1000"]
  })
}
