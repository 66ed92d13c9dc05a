// What the screens share.
import ./sign_in { SignInAgain }

pub const app_name = "While You're on Our Street"

// Goes around every screen.
pub view Layout(children: view()) {
  <title>{app_name}</title>
  if Server.session_ended { <SignInAgain/> }

  // An invisible screen keeps its typing and its scroll position.
  <div class.signed-out={Server.session_ended}>children()</div>

  // The last title wins, and the screen's may be private.
  if Server.session_ended { <title>"Sign in again"</title> }
}

// Goes around a screen that's one short form, and needs no account.
pub view Narrow(children: view()) in Layout { <main class="flow form-page">children()</main> }

// An input and its label. If what's typed is refused, Stet puts the reason after the label, inside
// the div.
pub view Field(label: Str, hint: Str = "", ...input) {
  <div>
    <label>{label} <input .../></label>
    if not hint.is_empty() { <small class="muted">{hint}</small> }
  </div>
}

pub view LongField(label: Str, hint: Str = "", ...textarea) {
  <div>
    <label>{label} <textarea rows="3" ...></textarea></label>
    if not hint.is_empty() { <small class="muted">{hint}</small> }
  </div>
}
