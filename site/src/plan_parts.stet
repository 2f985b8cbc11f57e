// The pieces that the plan is drawn from.
import icons { Icon }
import locale
import ../../share/calendar { Calendar }
import ../../share/wording { evening_text }
import ../../src/flags { Flag }
import ../../src/plan { Move, Shift }
import ./flag_list { FlagList }

pub fn shift_of(moves: [Move], session_id: Str) -> Shift? {
  moves.first_where(move => move.session_id == session_id)?.shift
}

fn planned_days(shift: Shift, calendar: Calendar) -> Text {
  calendar.range_text(shift.first, shift.first + shift.slot.span.days - 1)
}

pub view PlannedDays(shift: Shift, calendar: Calendar) {
  <span class="planned-days">
    <Icon name={icons.arrow_right}/>"Planned for {planned_days(shift, calendar)}"
  </span>
}

pub view MoveList(moves: List<Move>, calendar: Calendar) {
  <ol class="moves">
    for move in moves {
      slot = move.shift.slot
      <li>
        <p>
          <a href="/sessions/{move.session_id}">{move.title}</a>
          <small class="muted">
            " {evening_text(slot.evening)}, {locale.time(move.starts_at)} · run by {move.game_master}"
          </small>
        </p>
        <p class="shift">
          "From {calendar.range_text(slot.span.first, slot.span.last())} to "
          <b>{planned_days(move.shift, calendar)}</b>
          ", for {locale.list(move.characters, :conjunction)}"
        </p>
      </li>
    }
  </ol>
}

pub view FlagsLeft(flags: List<Flag>) {
  <div class="flags-left stack">
    if flags.is_empty() {
      <p class="success">
        <Icon name={icons.check}/>" Once every move is made, no flag would be left."
      </p>
    } else {
      <p><b>"Once every move is made, these flags would be left:"</b></p>
      <FlagList flags={flags}/>
    }
  </div>
}
