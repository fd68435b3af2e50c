// Copies of the wetland, as files to hand in or to hand out.
import browser
import icons { Icon }
import uploads
import widgets/dialog
import widgets/toasts
import ../life/lesson { GroupName, Lesson, file_name_for, longest_group_name, signature }
import ./dialogs
import ./game

pub view Copies() {
  var is_naming = false

  <section>
    <h2>"Copies"</h2>
    <div class="row">
      <button class="small" on.click={@is_naming = true}>
        <Icon name={icons.download}/>
        "Save a copy"
      </button>
      <uploads.FileButton
        class="small"
        multiple={false}
        on.files={
          dialogs.hear_closing()
          for file in value { open_copy(file) }
        }
      >
        <Icon name={icons.folder_open}/>
        "Open a copy"
      </uploads.FileButton>
    </div>
  </section>
  if @is_naming { <NameDialog on.close={@is_naming = false}/> }
}

view NameDialog(on.close) {
  var typed: Text = game.lesson.group
  live name = GroupName.of(@typed)

  fn save() {
    game.set_group(@name else return)
    file_name = file_name_for(game.lesson.group, game.lesson.world.year_number() + 1)
    Files.download(Files.from_bytes(file_name, "application/octet-stream", game.lesson.to_bytes()))
    on.close()
  }

  <dialog.Dialog aria-label="Name the copy" on.close={on.close()}>
    <h2>"Save a copy"</h2>
    <form on.submit={save()}>
      <label>
        "Your group's name"
        <input autofocus autocomplete="off" aria-invalid={@name is none} value={edit @typed}/>
        <small class.danger={@name is none}>"Up to {longest_group_name} characters."</small>
      </label>
      <footer>
        <button type="button" on.click={on.close()}>"Cancel"</button>
        <button class="primary" disabled={@name is none}>"Save"</button>
      </footer>
    </form>
  </dialog.Dialog>
}

action open_copy(file: File) {
  skip if running

  lesson = await lesson_in(file) else {
    toasts.show("That file isn't a saved wetland.", kind: :error)
    return
  }

  if await dialog.confirm(
    "Replace this wetland?",
    detail: "Your works, your yearbook and your challenges will be replaced by the copy's.",
    accept: "Replace",
    is_destructive: true,
  ) {
    game.bring_back(lesson)
  }
}

// A film that's chosen by mistake is refused by its first few bytes.
fn lesson_in(file: File) -> Lesson? {
  head = try await Files.read_bytes(Files.slice(file, 0, signature.size))
  if head != signature.bytes { return none }
  Lesson.from_bytes(try await Files.read_bytes(file))
}
