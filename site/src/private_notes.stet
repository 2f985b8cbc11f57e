// What only a session's game master sees.
import editing { Draft }
import icons { Icon }
import widgets/toasts
import ../../src/chronicle { Prose }
import ../../src/notes

pub view PrivateNotes(session_id: Text) {
  live saved = Server.notes.text_of(session_id)

  if @saved is some(text) { <NotesForm session_id={session_id} text={text}/> }
}

view NotesForm(session_id: Text, text: Prose) {
  var draft = Draft.of(text)

  <form
    class="card private-notes"
    edits={edit @draft}
    key={session_id}
    on.submit={
      await Server.notes.save(session_id, form)
      toasts.show("Your notes have been saved.", kind: :success)
    }
  >
    <header class="row">
      <h2>"Behind the screen"</h2>
      <span class="muted end"><Icon name={icons.lock}/>" Only you can read this"</span>
    </header>
    <div><textarea aria-label="Private notes" rows="3" value={edit @draft}></textarea></div>
    <button>"Save notes"</button>
  </form>
}
