// What happened in a session, as its game master tells it.
import editing { Draft }
import ../../src/chronicle { Prose }
import ./layout { FormFooter }

pub view Recap(session_id: Text, recap: Prose, may_write: Bool) {
  var is_editing = false

  if not may_write and recap.is_blank() { return }
  <div class="card stack recap">
    <header class="row">
      <h2>"What happened"</h2>
      if may_write and not @is_editing {
        <button class="small end" on.click={@is_editing = true}>
          if recap.is_blank() { "Write a recap" } else { "Edit the recap" }
        </button>
      }
    </header>
    if @is_editing {
      <RecapForm session_id={session_id} recap={recap} on.close={@is_editing = false}/>
    } else if recap.is_blank() {
      <p class="muted">"Tell the other tables what has changed in the world."</p>
    } else {
      <p class="prose-text">{recap}</p>
    }
  </div>
}

view RecapForm(session_id: Text, recap: Prose, on.close) {
  var draft = Draft.of(recap)

  <form
    edits={edit @draft}
    key={session_id}
    on.submit={
      await Server.chronicle.write_recap(session_id, form)
      on.close()
    }
  >
    <div><textarea aria-label="Recap" rows="5" value={edit @draft} autofocus></textarea></div>
    <FormFooter accept="Publish" on.cancel={on.close()}/>
  </form>
}
