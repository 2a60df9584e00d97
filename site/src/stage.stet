// The drawing of the room.
import ./cabinet { Cabinet }
import ./cabinet_view { CabinetShape, Placing }
import ./chip
import ./floor_view { PatchShape, Shell }
import ./playback
import ./session
import ./step_marks { Arrow, Homes, SweptFloor, Trail }
import ./viewport

pub view Stage() {
  live store = playback.shown
  live frame = viewport.of(session.current.room)

  <div class="stage" style.--aspect={F64(@frame.width()) / F64(@frame.depth())}>
    <svg
      id="floor"
      role="group"
      aria-label="The storeroom, from above"
      viewBox="{@frame.left} {@frame.top} {@frame.width()} {@frame.depth()}"
    >
      <Shell plan={@store.floor}/>
      for i, patch in @store.floor.patches key i { <PatchShape patch={patch}/> }
      <Homes store={@store}/>
      <Trail store={@store} steps={session.plan.steps[playback.position..]}/>
      if playback.step is some(step) { <SweptFloor store={@store} step={step}/> }
      for index, cabinet in @store.cabinets key index { <Machine cabinet={cabinet} index={index}/> }
      if not playback.is_playing and playback.step is some(step) {
        <Arrow store={@store} step={step}/>
      }
    </svg>
  </div>
}

view Machine(cabinet: Cabinet, index: Size) {
  live placing = match playback.moving {
    some((mover, partway)) if mover == index => partway
    else => Placing.of(cabinet.pose)
  }

  <CabinetShape cabinet={cabinet} index={index} part={chip.part_of(index)} placing={@placing}/>
}
