import icons { Icon }
import widgets/menus
import ./examples { Example }
import ./job { Job }
import ./session

pub view TopBar() {
  <header>
    <div class="lamps" aria-hidden="true">
      for _ in 0..6 { <i></i> }
    </div>
    <hgroup>
      <h1>"Computer Storeroom Shuffle"</h1>
      <p>"Get one cabinet to the door, and disturb few of the others."</p>
    </hgroup>
    <div class="actions">
      <button
        class="ghost icon"
        aria-label="Undo"
        title="Undo"
        disabled={not session.can_undo}
        on.click={session.undo_last()}
      >
        <Icon name={icons.undo_2}/>
      </button>
      <button
        class="ghost icon"
        aria-label="Redo"
        title="Redo"
        disabled={not session.can_redo}
        on.click={session.redo_last()}
      >
        <Icon name={icons.redo_2}/>
      </button>
      <RoomMenu/>
    </div>
  </header>
}

view RoomMenu() {
  <menus.Menu>
    view label() { "Rooms" <Icon name={icons.chevron_down}/> }
    for example in Example.all {
      <menus.MenuItem on.click={session.open(Job { room: example.room() })}>
        {example.label}
      </menus.MenuItem>
    }
  </menus.Menu>
}
