// Undo's button and its shortcut.
import icons { Icon }
import widgets/shortcuts
import ./game
import ./pointing

pub view UndoButton() {
  <button class="small" disabled={not game.can_undo} on.click={click(event)}>
    <Icon name={icons.undo_2}/>
    "Undo"
  </button>
}

// A key also clicks a button, but with a count of 0.
fn click(event: PointerEvent) {
  if event.click_count == 0 {
    game.undo_last_job()
  } else {
    pointing.unless_stray(game.undo_last_job)
  }
}

const undo_shortcut = shortcuts.Command { id: "undo", label: "Undo", keys: "mod+z" }
var listener = shortcuts.Listener()

// An open dialog keeps its keys to itself, so they never come here.
pub fn hear_key(event: KeyEvent) {
  if game.can_undo and @listener.press(event, [undo_shortcut]) is not none { game.undo_last_job() }
}
