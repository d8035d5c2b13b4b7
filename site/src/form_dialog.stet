// The frame and the buttons of a form that opens over a screen.
import messages
import widgets/dialog

pub view FormDialog(title: Str, on.close, children: view()) {
  <dialog.Dialog aria-label={title} on.close={on.close()}>
    <div class="stack">
      <h2>{title}</h2>
      children()
    </div>
  </dialog.Dialog>
}

pub view FormButtons(accept: Str? = none, on.cancel) {
  <footer>
    <button type="button" on.click={on.cancel()}>{say(:cancel)}</button>
    <button class="primary wraps">
      if accept is some(words) { {words} } else { {say(:save)} }
    </button>
  </footer>
}

table Say | text: Literal? {
  save    | `Save`
  cancel  | `Cancel`
}

Say is translated
