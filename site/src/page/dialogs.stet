// The second half of a double click on a dialog's button lands on whatever the dialog had covered.
// This tells such a stray press from one that's meant.
import browser

const stray_ms = 500.0

// This is on the events' own clock, since a busy page hears of a press well after it was made.
var closed_at: F64? = none

// This watches the page itself, so that no dialog and no way of closing one can be left out. It
// also wakes as one opens, which does no harm, since nothing behind that can be pressed.
task watch_dialogs {
  // The browser's file chooser is a dialog too. Copies tells of one that closes with a file.
  browser.window.on_cancel(_ => hear_closing(), capture: true)

  loop {
    await Window.wait_for_match("dialog[open]")
    hear_closing()
  }
}

pub fn hear_closing() { @closed_at = browser.window.performance.now() }

pub fn is_stray(pressed_at: F64) -> Bool {
  @closed_at is some(time) and pressed_at < time + stray_ms
}
