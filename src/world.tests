import test_tabs { css }
import server/scenarios { wait }
import ./main { play }
import ./helpers/actions { change_world }
import ./helpers/users { invited, signed_in }

test "an admin names the world and its months" with scenarios, test_tabs {
  play(() => {
    admin = signed_in("admin")
    tab = admin.open_tab("/")
    tab.click("Set up the world")
    tab.type("Time zone", "new york")
    tab.click(css("[role=option]", text: "America/New_York"))
    tab.type("Name of the world", "Eldermark")
    tab.click("Remove month 1")
    tab.click("Add a month")
    tab.type("Name of month 12", "Midwinter")
    tab.type("Days in month 12", "5")
    expect tab.texts(css("output")) == ["A year has 335 days."]
    tab.click("Save")

    world = admin.send(Server.world.setting()).world
    expect world.name == "Eldermark" and tab.has_text(css(".brand"), "Eldermark")
    expect world.time_zone == "America/New_York"
    expect world.calendar.range_text(0, 334) == "1 Thaw – 5 Midwinter 0"
  })
}

test "only an admin changes the world" with scenarios, test_tabs {
  play(() => {
    (someone, _) = invited("bo", each(:player, :game_master))
    expect not someone.open_tab("/world").is_visible("Name of the world")
    expect change_world(someone, world => { world.name = "Mine" }) fails e and e.kind is :forbidden
  })
}

test "today is the date in the world's time zone, which has to be a real one" with scenarios {
  play(() => {
    admin = signed_in("admin")
    wait(17h)  // It's now 02:00 on March 2 in UTC.
    expect admin.send(Server.world.setting()).today.day == 2
    change_world(admin, world => { world.time_zone = "America/Chicago" })
    expect admin.send(Server.world.setting()).today.day == 1
    expect change_world(admin, world => { world.time_zone = "Mordor" }) fails e
      and e.message == "Choose a time zone from the list."
  })
}
