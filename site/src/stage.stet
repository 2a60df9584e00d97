// The drawing of the room.
import ./cabinet { Cabinet }
import ./cabinet_menu { CabinetMenu }
import ./cabinet_view { CabinetShape, Placing }
import ./chip
import ./floor_view { PatchShape, Shell }
import ./playback
import ./session
import ./step_marks { Arrow, Homes, SweptFloor, Trail }
import ./viewport
import ./wording

pub view Stage() {
  var menu_for: Size? = none
  live store = playback.shown
  live frame = viewport.of(session.current.room)

  // The menu is about the room as it stands, so any preview ends.
  fn open_menu(index: Size) {
    playback.go_to(0)
    @menu_for = index
  }

  <div class="stage" style.--aspect={F64(@frame.width()) / F64(@frame.depth())}>
    <svg
      id="floor"
      role="group"
      aria-label="The storeroom, from above"
      viewBox="{@frame.left} {@frame.top} {@frame.width()} {@frame.depth()}"
    >
      <Shell plan={@store.floor}/>
      for i, patch in @store.floor.patches key i { <PatchShape patch={patch}/> }
      <Homes store={@store}/>
      <Trail store={@store} steps={session.plan.steps[playback.position..]}/>
      if playback.step is some(step) { <SweptFloor store={@store} step={step}/> }
      for index, cabinet in @store.cabinets key index {
        <Machine cabinet={cabinet} index={index} on.choose={open_menu(index)}/>
      }
      if not playback.is_playing and playback.step is some(step) {
        <Arrow store={@store} step={step}/>
      }
    </svg>
    if @menu_for is some(index) { <CabinetMenu index={index} on.close={@menu_for = none}/> }
  </div>
}

view Machine(cabinet: Cabinet, index: Size, on.choose) {
  live placing = match playback.moving {
    some((mover, partway)) if mover == index => partway
    else => Placing.of(cabinet.pose)
  }

  live pinned = if cabinet.is_pinned { ", pinned" } else { "" }

  <CabinetShape
    id="cabinet-{index}"
    role="button"
    tabindex="0"
    aria-label="{cabinet.name} ({wording.tag(index)}), {cabinet.weight} kg{@pinned}"
    cabinet={cabinet}
    index={index}
    part={chip.part_of(index)}
    placing={@placing}
    on.click={on.choose()}
    on.keydown.enter.prevent={on.choose()}
    on.keydown.space.prevent={on.choose()}
  />
}
