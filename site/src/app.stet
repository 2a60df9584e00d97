import ./cabinet_view { CabinetShape, Placing }
import ./examples { Example }
import ./floor_view { PatchShape, Shell }
import ./viewport

var example = Example.society

view Page() {
  live room = @example.room()
  live frame = viewport.of(@room)

  <main>
    <select aria-label="Example" value={edit @example}>
      for choice in Example.all { <option value={choice.name}>{choice.label}</option> }
    </select>
    <svg viewBox="{@frame.left} {@frame.top} {@frame.width()} {@frame.depth()}" width="900">
      <Shell plan={@room.floor}/>
      for i, patch in @room.floor.patches key i { <PatchShape patch={patch}/> }
      for index, cabinet in @room.cabinets key index {
        <CabinetShape
          cabinet={cabinet}
          index={index}
          part={if @room.wanted == index { :wanted } else { :idle }}
          placing={Placing.of(cabinet.pose)}
        />
      }
    </svg>
  </main>
}
