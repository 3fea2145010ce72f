import unicode
import widgets/dialog
import ../keeper
import ../rules/care { Name, longest_name }
import ../rules/reindeer { Id }

pub view RenameDialog(id: Id, on.close) {
  var typed: Text = keeper.herd.members[id].name

  live name = Name.of(Text(unicode.trim(@typed)))
  live is_taken = keeper.herd.is_name_taken(id, @typed)

  fn save() {
    chosen = @name else return
    if @is_taken { return }
    keeper.choose(:rename(id, chosen))
    on.close()
  }

  <dialog.Dialog aria-label="Rename" on.close={on.close()}>
    <form on.submit={save()}>
      <label>"Name" <input value={edit @typed} autocomplete="off" autofocus/></label>
      <p class="hint" role="status">
        if @is_taken {
          "Another reindeer has that name."
        } else {
          "A name has from 1 to {longest_name} letters."
        }
      </p>
      <footer>
        <button type="button" on.click={on.close()}>"Cancel"</button>
        <button class="primary" disabled={@name is none or @is_taken}>"Save"</button>
      </footer>
    </form>
  </dialog.Dialog>
}
