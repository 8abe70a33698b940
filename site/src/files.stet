// The books as a whole: starting them, backing them up and opening a backup.
import browser
import icons { Icon }
import json
import uploads
import widgets/dialog
import widgets/menus
import ./books
import ./forms/forms
import ./rules/farm { Farm }

pub view BooksMenu() {
  var is_opening = false

  <menus.Menu>
    view label() { "Books"<Icon name={icons.chevron_down}/> }
    <menus.MenuItem
      on.click={Files.download(File([json.encode(books.farm)], "{books.farm.name}.json"))}
    >
      "Save a backup"
    </menus.MenuItem>
    <menus.MenuItem on.click={@is_opening = true}>"Open a backup"</menus.MenuItem>
    <menus.MenuItem on.click={forms.open(:farm)}>"Start new books"</menus.MenuItem>
  </menus.Menu>
  if @is_opening { <BackupDialog on.close={@is_opening = false}/> }
}

view BackupDialog(on.close) {
  var was_refused = false

  action open_backup(file: File) {
    skip if running

    backup = json.try_decode<Farm>((await Files.read_text(file)) else "")
    @was_refused = backup is none
    if books.replace_farm(backup else return, "Opened the backup.") { await on.close() }
  }

  <dialog.Dialog aria-label="Open a backup" class="entry" on.close={on.close()}>
    <div class="stack">
      <hgroup><h2>"Open a backup"</h2><p>"It replaces the books of {books.farm.name}."</p></hgroup>
      <uploads.DropZone class="empty" on.files={open_backup(value.first() else return)}>
        <p>"Drop the file here."</p>
        <uploads.FileButton
          accept=".json"
          multiple={false}
          on.files={open_backup(value.first() else return)}
        >
          "Choose a file"
        </uploads.FileButton>
      </uploads.DropZone>
      if @was_refused {
        <p class="alert danger" role="alert">
          "That isn't a backup from this page, or its entries break the rules."
        </p>
      }
      <button on.click={on.close()}>"Cancel"</button>
    </div>
  </dialog.Dialog>
}

pub view SampleNotice() {
  if not books.farm.is_sample { return }
  <div class="notice">
    <p>"This is a sample farm. See if you can make its books agree with the farmer's count."</p>
    <button class="small" on.click={forms.open(:farm)}>"Start your own farm"</button>
  </div>
}
