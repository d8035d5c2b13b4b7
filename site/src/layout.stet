// What goes around every screen, including the sign-in form.
import icons { Icon }
import messages
import router
import widgets/dialog
import widgets/toasts
import ./sign_in { SignInAgain }
import ./tuber { TuberOutlines }

pub view Layout(children: view()) {
  <title>{say(:app_name)}</title>
  if Server.session_ended { <SignInAgain/> }

  // An invisible screen keeps its typing and its scroll position.
  <div class.signed-out={Server.session_ended}>
    <div class="weave"></div>
    children()
    <dialog.ConfirmDialog/>
    <toasts.ToastList/>
    <TuberOutlines/>
  </div>

  // The last title wins, and the screen's may be private.
  if Server.session_ended { <title>{say(:app_name)}</title> }
}

// For screens that have no navigation, such as signing in.
pub view PlainLayout(children: view()) in Layout {
  <main class="flow narrow">
    <Brand/>
    children()
    <Languages/>
  </main>
}

pub view Brand() {
  <a class="brand" href="/" aria-label={say(:app_name)}>
    <Icon name={icons.mountain_snow}/><span>{say(:app_name)}</span>
  </a>
}

// Each language is named in itself, so that its readers can find it.
pub view Languages() {
  <footer class="row languages">
    <a href={in_language("es")} lang="es">"Español"</a>
    <a href={in_language("en")} lang="en">"English"</a>
  </footer>
}

// A mailed link's code follows the #, so that part of the address has to stay.
fn in_language(language: Str) -> Href {
  fragment = router.fragment()
  if fragment.is_empty() { "?lang={language}" } else { "?lang={language}#{fragment}" }
}

// An input and its label. If what's typed is refused, Stet puts the reason after the label, inside
// the div.
pub view Input(label: Str, hint: Str = "", ...input) {
  <div>
    <label>
      {label}
      <input aria-label={label} .../>
      if not hint.is_empty() { <small>{hint}</small> }
    </label>
  </div>
}

table Say  | text: Literal? {
  app_name | `No Variety in One Field`
}

Say is translated
