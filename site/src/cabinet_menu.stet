// The menu that opens from a cabinet on the floor.
import icons { Icon }
import widgets/menus
import ./edits
import ./session
import ./wording

pub view CabinetMenu(index: Size, on.close) {
  room = session.current.room
  cabinet = room.cabinets.get(index) else return
  needed = session.current.crew.needed_for(cabinet)

  <menus.ContextMenu
    anchor={:element("#cabinet-{index}")}
    popup_label={cabinet.name}
    on.close={on.close()}
  >
    <div class="about" role="presentation">
      <strong>{wording.title(room, index)}</strong>
      <small>"{cabinet.weight} kg · takes {wording.people(needed)}"</small>
    </div>
    <menus.MenuItem on.click={edits.set_pinned(index, not cabinet.is_pinned)}>
      if cabinet.is_pinned {
        <Icon name={icons.pin_off}/>"Unpin it"
      } else {
        <Icon name={icons.pin}/>"Pin it in place"
      }
    </menus.MenuItem>
    <menus.MenuItem on.click={edits.set_wheels(index, not cabinet.has_wheels)}>
      <Icon name={icons.circle_dot}/>
      if cabinet.has_wheels { "Mark its wheels as broken" } else { "Mark its wheels as working" }
    </menus.MenuItem>
    if room.wanted != index {
      <menus.MenuItem on.click={session.want(index)}>
        <Icon name={icons.log_out}/>"Get this one out"
      </menus.MenuItem>
    }
    if room.wanted != index and room.strays().has(index) {
      <menus.MenuItem on.click={edits.change_cabinet(index, it => it.home = it.pose)}>
        <Icon name={icons.house}/>"Keep it where it now stands"
      </menus.MenuItem>
    }
  </menus.ContextMenu>
}
