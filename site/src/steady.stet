// A tap that's meant for one row mustn't act on another that has just come under the finger. Stet
// drops a second tap for half a second, which is over by the time that a slow reply moves the rows.
// So a screen draws one PauseAfterMoves, and uses a OneTapButton wherever a row saves at one tap.
import page

const covers = "dialog, [role=menu]"

action pause() {
  restart if running

  // The second starts once the change can be seen.
  _ = await Window.next_frame()
  await sleep(1s)
}

// Disables every OneTapButton for a second after `shown` changes, and after a dialog or a menu
// closes. `shown` has everything that decides where the screen's rows are.
pub view PauseAfterMoves<T: Owned + Copy + Equal>(shown: T) {
  var drawn = shown

  task after_changes {
    restart on shown

    if shown != @drawn { pause() }
    @drawn = shown
  }

  task after_covers {
    // The next screen doesn't inherit this one's pause.
    on_exit(() => pause.stop())
    loop {
      await Window.wait_for_match(covers)
      if not page.exists(covers) { pause() }
    }
  }
}

pub view OneTapButton(children: view(), ...button) {
  <button disabled={pause.running} ...>children()</button>
}
