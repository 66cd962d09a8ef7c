// Renames the real pup, opens My week, or starts again with a new one.
import icons { Icon }
import unicode
import widgets/dialog
import widgets/menus
import ./home
import ./my_week { MyWeek }

pub view PupMenu() {
  var is_renaming = false
  var shows_week = false

  <menus.Menu class="icon" aria-label="More about {home.name}">
    view label() { <Icon name={icons.ellipsis}/> }
    <menus.MenuItem on.click={@is_renaming = true}>"Rename…"</menus.MenuItem>
    <menus.MenuItem on.click={@shows_week = true}>"My week…"</menus.MenuItem>
    <menus.MenuItem on.click={ask_to_start_over()}>"Start over…"</menus.MenuItem>
  </menus.Menu>
  if @is_renaming { <RenameDialog on.close={@is_renaming = false}/> }
  if @shows_week { <MyWeek on.close={@shows_week = false}/> }
}

action ask_to_start_over() {
  skip if running

  detail = "{home.name} goes back to the pack, and the diary and your week are erased for good."
  if await dialog.confirm(
    "Start over with a new pup?",
    detail: detail,
    accept: "Start over",
    is_destructive: true,
  ) {
    home.start_over()
  }
}

view RenameDialog(on.close) {
  var typed: Text = home.name

  live name: Text = unicode.trim(@typed)

  fn save() {
    if @name.is_empty() { return }
    home.rename(@name)
    on.close()
  }

  <dialog.Dialog aria-label="Rename your pup" on.close={on.close()}>
    <form on.submit={save()}>
      <label>"Your pup's name" <input autofocus maxlength="16" value={edit @typed}/></label>
      <footer>
        <button type="button" on.click={on.close()}>"Cancel"</button>
        <button class="primary" disabled={@name.is_empty()}>"Save"</button>
      </footer>
    </form>
  </dialog.Dialog>
}
