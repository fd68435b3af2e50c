// Copies of the wetland, as files to hand in or to hand out.
import icons { Icon }
import widgets/dialog
import ../life/lesson { GroupName, file_name_for, longest_group_name }
import ./game

pub view Copies() {
  var is_naming = false

  <section>
    <h2>"Copies"</h2>
    <div class="row">
      <button class="small" on.click={@is_naming = true}>
        <Icon name={icons.download}/>
        "Save a copy"
      </button>
    </div>
  </section>
  if @is_naming { <NameDialog on.close={@is_naming = false}/> }
}

view NameDialog(on.close) {
  var typed: Text = game.group
  live name = GroupName.of(@typed)

  fn save() {
    game.set_group(@name else return)
    file_name = file_name_for(game.group, game.wetland.year_number() + 1)
    Files.download(Files.from_bytes(file_name, "application/octet-stream", game.lesson_bytes()))
    on.close()
  }

  <dialog.Dialog aria-label="Name the copy" on.close={on.close()}>
    <h2>"Save a copy"</h2>
    <form on.submit={save()}>
      <label>
        "Your group's name"
        <input autofocus autocomplete="off" aria-invalid={@name is none} value={edit @typed}/>
        <small class.danger={@name is none}>"Up to {longest_group_name} characters."</small>
      </label>
      <footer>
        <button type="button" on.click={on.close()}>"Cancel"</button>
        <button class="primary" disabled={@name is none}>"Save"</button>
      </footer>
    </form>
  </dialog.Dialog>
}
