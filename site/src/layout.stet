// What the screens share.
import widgets/dialog
import widgets/toasts
import widgets/tooltips
import ./sign_in { SignInAgain }

// Goes around every screen.
pub view Layout(children: view()) {
  <title>"Our Own Fields First"</title>
  if Server.session_ended { <SignInAgain/> }

  // An invisible screen keeps its typing and its scroll position.
  <div class.signed-out={Server.session_ended}>
    children()
    <dialog.ConfirmDialog/>
    <toasts.ToastList/>
    <tooltips.Tooltips/>
  </div>

  // The last title wins, and the screen's may be private.
  if Server.session_ended { <title>"Sign in again"</title> }
}

// An input and its label. If what's typed is refused, Stet puts the reason after the label, inside
// the div.
pub view Field(label: Str, ...input) {<div><label>{label} <input .../></label></div>}

pub view FormButtons(accept: Str, is_destructive: Bool = false, on.cancel) {
  <footer>
    <button type="button" on.click={on.cancel()}>"Cancel"</button>
    <button class={if is_destructive { "danger" } else { "primary" }}>
      {accept}
    </button>
  </footer>
}

// Three circles that widen from one point, as a listing's do.
pub view Logo() {
  <svg class="logo" viewBox="0 0 32 32" aria-hidden="true">
    <circle class="dealers" cx="16" cy="16" r="15"/>
    <circle class="company" cx="16" cy="20" r="10"/>
    <circle class="field" cx="16" cy="24" r="5"/>
  </svg>
}
