import icons { Icon }
import uploads
import widgets/dialog
import widgets/menus
import ./editor
import ./examples { Example }
import ./files
import ./keys
import ./session

pub view TopBar() {
  <header>
    <div class="lamps" aria-hidden="true">
      for _ in 0..6 { <i></i> }
    </div>
    <hgroup>
      <h1>"Computer Storeroom Shuffle"</h1>
      <p>"Get one cabinet to the door, and disturb few of the others."</p>
    </hgroup>
    <div class="actions">
      <button
        class="ghost icon"
        aria-label="Undo"
        data-tip="Undo"
        disabled={not session.can_undo}
        on.click={session.undo_last()}
      >
        <Icon name={icons.undo_2}/>
      </button>
      <button
        class="ghost icon"
        aria-label="Redo"
        data-tip="Redo"
        disabled={not session.can_redo}
        on.click={session.redo_last()}
      >
        <Icon name={icons.redo_2}/>
      </button>
      <button class="ghost icon" aria-label="Help" data-tip="Help" on.click={keys.show_help()}>
        <Icon name={icons.circle_question_mark}/>
      </button>
      <RoomMenu/>
    </div>
  </header>
}

view RoomMenu() {
  var is_opening = false

  fn open(chosen: [File]) {
    for file in chosen { files.open(file) }
    @is_opening = false
  }

  <menus.Menu>
    view label() { "Rooms" <Icon name={icons.chevron_down}/> }
    for example in Example.all {
      <menus.MenuItem on.click={files.open_example(example)}>{example.label}</menus.MenuItem>
    }
    <hr/>
    <menus.MenuItem on.click={@is_opening = true}>"Open a file…"</menus.MenuItem>
    <menus.MenuItem on.click={files.save()}>"Save as a file"</menus.MenuItem>
    <menus.MenuItem on.click={print()}>"Print the plan"</menus.MenuItem>
  </menus.Menu>
  if @is_opening {
    <dialog.Dialog aria-label="Open a file" on.close={@is_opening = false}>
      <h2>"Open a file"</h2>
      <uploads.DropZone class="empty" on.files={open(value)}>
        <uploads.FileButton accept=".json,application/json" multiple={false} on.files={open(value)}>
          "Choose a file"
        </uploads.FileButton>
        "or drop one here"
      </uploads.DropZone>
      <p>"It takes the place of the room that's open."</p>
      <footer><button on.click={@is_opening = false}>"Cancel"</button></footer>
    </dialog.Dialog>
  }
}

action print() {
  skip if running

  editor.show(:plan)
  await next_draw()
  Window.print()
}
