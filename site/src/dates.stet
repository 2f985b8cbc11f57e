// How the two calendars are drawn. Real evenings always have one color, and story days the other.
import icons { Icon }
import locale
import time
import ../../share/calendar { Calendar }
import ../../share/schedule { Span }
import ../../share/wording { days_text }
import ../../src/board { Summary }

// A leaf from a tear-off calendar.
pub view EveningTile(evening: time.Date, with_year: Bool = false) {
  <time class="evening-tile" datetime="{evening}">
    <span>{locale.date(evening, :short_weekday)}</span>
    <b>"{evening.day}"</b>
    <span>
      {locale.date(evening, :short_month)}
      if with_year { " ’{(evening.year % 100).zero_pad(2)}" }
    </span>
  </time>
}

pub view StoryDays(span: Span, calendar: Calendar) {
  <span class="story-days">
    <Icon name={icons.hourglass}/>
    {calendar.range_text(span.first, span.last())}
  </span>
}

pub view Length(session: Summary) {
  {days_text(session.slot.span.days)}
  if session.extra_days > 0 { ", extended by {session.extra_days}" }
}

pub view FixedMark() {
  <span class="fixed-mark badge"><Icon name={icons.pin}/>"Fixed days"</span>
}
