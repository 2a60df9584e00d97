// The drawing of the room.
import ./cabinet_view { CabinetShape, Placing }
import ./chip
import ./floor_view { PatchShape, Shell }
import ./session
import ./viewport

pub view Stage() {
  live store = session.current.room
  live frame = viewport.of(@store)

  <div class="stage" style.--aspect={F64(@frame.width()) / F64(@frame.depth())}>
    <svg
      id="floor"
      role="group"
      aria-label="The storeroom, from above"
      viewBox="{@frame.left} {@frame.top} {@frame.width()} {@frame.depth()}"
    >
      <Shell plan={@store.floor}/>
      for i, patch in @store.floor.patches key i { <PatchShape patch={patch}/> }
      for index, cabinet in @store.cabinets key index {
        <CabinetShape
          cabinet={cabinet}
          index={index}
          part={chip.part_of(index)}
          placing={Placing.of(cabinet.pose)}
        />
      }
    </svg>
  </div>
}
