// The plan on the Flags screen, where each game master accepts their part of it.
import calls { Seen }
import widgets/dialog
import widgets/toasts
import ../../share/calendar { Calendar }
import ../../src/plan { Move, Plan }
import ./layout { FormFooter }
import ./plan_parts { FlagsLeft, MoveList }

pub view PlanCard(whole: Plan?, calendar: Calendar) {
  // The moves that the user is being asked about. They don't follow the plan, so that the server is
  // sent what was read, and refuses it if that's out of date.
  var asked: List<Move>? = none

  fn accept(moves: List<Move>) {
    shifts = Map.of(moves, move => (move.session_id, move.shift))

    // allow(unchecked-edit): These come from `asked`, which no refresh changes.
    await Server.plan.accept(Seen.of(shifts)) catch refusal {
      if refusal.code == "changed_elsewhere" { @asked = none }
      fail refusal
    }

    @asked = none
    toasts.show("Moved {moves.size.with_noun("session", "sessions")}.", kind: :success)
  }

  if whole is some(found) {
    mine = found.moves.filter(move => move.is_mine)
    <div class="card stack plan">
      <header class="row">
        <h2>"The plan"</h2>
        if not mine.is_empty() {
          <button class="primary end" on.click={@asked = mine}>"Accept my moves…"</button>
        }
      </header>
      <p class="muted">"Nothing moves until its game master accepts."</p>
      <MoveList moves={found.moves} calendar={calendar}/>
      <FlagsLeft flags={found.flags_left}/>
    </div>
  }
  if @asked is some(moves) {
    <dialog.AlertDialog class="roomy" aria-label="Your moves" on.close={@asked = none}>
      <form on.submit={await accept(moves)}>
        <h2>"Move {moves.size.with_noun("session", "sessions")} in the story?"</h2>
        <MoveList moves={moves} calendar={calendar}/>
        <FormFooter accept="Accept" on.cancel={@asked = none}/>
      </form>
    </dialog.AlertDialog>
  }
}
