// What someone is sent, as short lines for a test to compare.
import server/scenarios { Reply, TestClient }
import ../../share/calendar
import ../flags { Flag }
import ../plan { Shift }
import ../timelines

fn in_brief(found: [Flag]) -> List<Text> {
  found.map(flag => "{flag.character} at {flag.session.title}")
}

pub fn flags_now(viewer: TestClient) -> List<Text> { in_brief(viewer.send(Server.flags.all())) }

pub fn flags_left(viewer: TestClient) -> List<Text> {
  in_brief(viewer.send(Server.plan.whole())?.flags_left else panic("there's a plan"))
}

pub fn planned_moves(viewer: TestClient) -> List<Text> {
  viewer.send(Server.plan.moves()).map(move => {
    Shift { slot, first } = move.shift
    days = calendar.standard().range_text(first, first + slot.span.days - 1)
    "{move.title} to {days}, for {move.characters.join(" and ")}"
  })
}

// Each session's saved story days, by evening.
pub fn saved_days(viewer: TestClient) -> List<Text> {
  slots = viewer.send(Server.timelines.of_world()).map(it => it.session.slot)
  slots
    .sorted_by(it => it.evening)
    .map(it => calendar.standard().range_text(it.span.first, it.span.last()))
}

pub fn statuses(replies: [Reply]) -> List<Int> { replies.map(reply => reply.status()) }
