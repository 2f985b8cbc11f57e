// The pieces that timelines are drawn from.
import ../../share/calendar { Calendar }
import ../../share/wording { evening_text }
import ../../src/board { Summary }
import ./ruler { Ruler }

pub view Axis(ruler: Ruler, calendar: Calendar) {
  <div class="axis" aria-hidden="true">
    for mark in ruler.periods(calendar) {
      <b style.left="{mark.extent.left}%" style.width="{mark.extent.width}%">
        if mark.extent.width > 8.0 { {mark.label} }
      </b>
    }
    for mark in ruler.day_marks(calendar) {
      <span style.left="{mark.extent.left}%" style.width="{mark.extent.width}%">{mark.label}</span>
    }
  </div>
}

// A row to draw bars in, with a line at the start of each of the axis's periods.
pub view Track(ruler: Ruler, calendar: Calendar, children: view()) {
  <div class="track">
    for mark in ruler.periods(calendar) {
      <i class="grid-line" style.left="{mark.extent.left}%"></i>
    }
    children()
  </div>
}

// A session's story days. Those that it has been extended by are striped.
pub view Bar(
  session: Summary,
  ruler: Ruler,
  calendar: Calendar,
  is_flagged: Bool,
  lane: Int = 0,
  children: view(),
) {
  live span = session.slot.span
  live extent = ruler.extent(@span.first, @span.last())
  live extension = ruler.extent(@span.last() - session.extra_days + 1, @span.last())
  live days = calendar.range_text(@span.first, @span.last())
  live warning = if is_flagged { " (doesn't fit)" } else { "" }
  live label = "{session.title}: {@days}, on {evening_text(session.slot.evening)}{@warning}"

  <a
    class="bar {session.status.name}"
    class.flagged={is_flagged}
    href="/sessions/{session.id}"
    aria-label={@label}
    data-tip={@label}
    style.grid-area="{lane + 1} / 1"
    style.margin-left="{@extent.left}%"
    style.width="{@extent.width}%"
  >
    if @extension.width > 0.0 {
      <i class="extension" style.width="{100.0 * @extension.width / @extent.width}%"></i>
    }
    children()
  </a>
}

pub view Legend() {
  <ul class="legend" aria-label="Legend">
    <li><i class="bar played"></i>"Played"</li>
    <li><i class="bar upcoming"></i>"To come"</li>
    <li><i class="bar played"><i class="extension"></i></i>"Ran long"</li>
    <li><i class="bar flagged"></i>"Doesn't fit"</li>
  </ul>
}
