// What every screen shares, whether or not anyone is signed in.
import notices
import widgets/dialog
import widgets/toasts
import widgets/tooltips
import ./sign_in { SignInAgain }

pub view Layout(children: view()) {
  <title>"Two Calendars, One Campaign"</title>

  // This has to be first, since style.css hides whatever follows it. An invisible screen keeps its
  // typing and its scroll position.
  if Server.session_ended { <SignInAgain/> }
  <div>children()</div>
  <dialog.ConfirmDialog/>
  <toasts.ToastList/>
  <tooltips.Tooltips/>

  // The last title wins, and the screen's may be private.
  if Server.session_ended { <title>"Sign in again"</title> }
}

// Goes around the screens that a visitor can see.
pub view Narrow(children: view()) in Layout { <main class="flow narrow">children()</main> }

// An input and its label. If what's typed is refused, Stet puts the reason after the label, inside
// the div.
pub view Field(label: Str, ...input) {<div><label>{label} <input .../></label></div>}

pub view LongField(label: Str, ...textarea) {
  <div><label>{label} <textarea rows="3" ...></textarea></label></div>
}

pub view FormFooter(accept: Str, on.cancel) {
  <footer>
    <button type="button" on.click={on.cancel()}>"Cancel"</button>
    <button class="primary">{accept}</button>
  </footer>
}

// For words that warn of a refusal. They make way while the refusal itself is showing.
pub view UnlessRefused(text: Str) {
  if not notices.all.any(notice => notice.text == text) { {text} }
}
