// A tap that's meant for one row mustn't act on another that has just come under the finger. Stet
// drops a second tap for half a second, which is over by the time that a slow reply moves the rows.
import page

const covers = "dialog, [role=menu]"

// A screen rests for a second after `shown` changes, and after a dialog or a menu closes. `shown`
// has everything that decides where its rows are. Disable their one-tap buttons while `is_now`.
pub helper resting<T: Owned + Copy + Equal>(shown: T) {
  var drawn = shown
  pub live is_now = shown != @drawn or rest.running

  action rest() {
    restart if running

    // The second starts once the change can be seen.
    _ = await Window.next_frame()
    await sleep(1s)
  }

  task rest_after_changes {
    restart on shown

    if shown != @drawn { rest() }
    @drawn = shown
  }

  task rest_after_covers {
    loop {
      await Window.wait_for_match(covers)
      if not page.exists(covers) { rest() }
    }
  }
}
