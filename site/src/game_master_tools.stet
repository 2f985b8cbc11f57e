// The buttons and dialogs with which a game master changes their session.
import calls
import editing { Draft }
import icons { Icon }
import widgets/dialog
import widgets/menus
import ../../share/calendar { Calendar }
import ../../src/board { SessionDetails }
import ../../src/sessions
import ./date_dialogs { DatesDialog, ExtendDialog }
import ./layout { FormFooter }
import ./session_fields { PostingFields }

type Tool = extend | dates | description

pub view GameMasterTools(details: SessionDetails, calendar: Calendar) {
  live session = details.listing.summary
  live decision = calls.deciding_on(details.booking)
  var tool: Tool? = none

  fn cancel() {
    detail = "Its evening and its story days become free for everyone. This can't be undone."
    is_sure = await dialog.confirm(
      "Cancel “{@session.title}”?",
      detail: detail,
      accept: "Cancel the session",
      decline: "Keep it",
      is_destructive: true,
    )

    if is_sure { await Server.sessions.cancel(@decision.seen) }
  }

  <div class="row">
    if details.may_change {
      <button class="primary" on.click={@tool = :extend}>
        <Icon name={icons.hourglass}/>"Extend"
      </button>
      <button on.click={@tool = :dates}>"Change dates"</button>
    }
    if details.may_cancel {
      <menus.Menu class="icon" aria-label="More">
        view label() { <Icon name={icons.ellipsis}/> }
        if details.may_change {
          <menus.MenuItem on.click={@tool = :description}>"Edit the description"</menus.MenuItem>
          <menus.MenuItem
            on.click={await Server.sessions.set_fixed(@decision.seen, not @session.is_fixed)}
          >
            if @session.is_fixed { "Unfix its story days" } else { "Fix its story days" }
          </menus.MenuItem>
        }
        <menus.MenuItem class="danger" on.click={await cancel()}>
          "Cancel this session"
        </menus.MenuItem>
      </menus.Menu>
    }
  </div>
  match @tool {
    some(:extend) => <ExtendDialog details={details} calendar={calendar} on.close={@tool = none}/>
    some(:dates) => <DatesDialog details={details} calendar={calendar} on.close={@tool = none}/>
    some(:description) => <DescriptionDialog details={details} on.close={@tool = none}/>
    none => {}
  }
}

view DescriptionDialog(details: SessionDetails, on.close) {
  live id = details.booking.session_id
  var draft = Draft.of(details.posting)

  <dialog.AlertDialog class="roomy" aria-label="Description" on.close={on.close()}>
    <form
      edits={edit @draft}
      key={@id}
      on.submit={
        await Server.sessions.describe(@id, form)
        on.close()
      }
    >
      <h2>"Description"</h2>
      <PostingFields posting={edit @draft}/>
      <FormFooter accept="Save" on.cancel={on.close()}/>
    </form>
  </dialog.AlertDialog>
}
