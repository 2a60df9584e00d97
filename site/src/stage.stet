// The drawing of the room.
import extra/zoomable { Zoomable }
import ./cabinet { Cabinet }
import ./cabinet_menu { CabinetMenu }
import ./cabinet_view { CabinetShape, Placing }
import ./chip
import ./draw_layer { DrawLayer }
import ./editor
import ./floor { Patch }
import ./floor_view { PatchShape, Shell }
import ./keys
import ./playback
import ./session
import ./step_marks { Arrow, Homes, SweptFloor, Trail, Walk }
import ./viewport
import ./wording

pub view Stage() {
  var menu_for: Size? = none
  live room = if editor.is_drawing { editor.drawing } else { playback.shown }
  live strays = if editor.is_drawing { editor.strays } else { @room.strays() }
  live clashes = @room.clashes()

  // The frame ignores a drag until it ends, or the picture would shift under the pointer.
  live frame = viewport.of(session.current.room)

  fn choose(index: Size) {
    if editor.is_drawing { return editor.pick(:cabinet(index)) }

    // The menu is about the room as it stands, so any preview ends.
    playback.go_to(0)
    @menu_for = index
  }

  <div class="stage" style.--aspect={F64(@frame.width()) / F64(@frame.depth())}>
    <Zoomable label="The storeroom, from above">
      <svg
        id="floor"
        class.drawing={editor.is_drawing}
        tabindex="-1"
        on.keydown={keys.press_on_floor(event)}
        viewBox="{@frame.left} {@frame.top} {@frame.width()} {@frame.depth()}"
      >
        <Shell floor={@room.floor}/>
        for i, patch in @room.floor.patches key i { <PickablePatch patch={patch} index={i}/> }
        <Homes room={@room} strays={@strays}/>
        if not editor.is_drawing {
          <Trail room={@room} steps={session.plan.steps[playback.position..]}/>
          if playback.step is some(step) { <SweptFloor room={@room} step={step}/> }
        }
        for index, cabinet in @room.cabinets key index {
          <Machine
            cabinet={cabinet}
            index={index}
            clashes={@clashes.has(index)}
            on.choose={choose(index)}
          />
        }
        if editor.is_drawing {
          <DrawLayer frame={@frame}/>
        } else if not playback.is_playing and playback.step is some(step) {
          <Walk room={@room} step={step}/>
          <Arrow room={@room} step={step}/>
        }
      </svg>
    </Zoomable>
    if @menu_for is some(index) { <CabinetMenu index={index} on.close={@menu_for = none}/> }
  </div>
}

// While the room is being drawn, a wall or a weak spot can be picked from the keyboard.
view PickablePatch(patch: Patch, index: Size) {
  if not editor.is_drawing {
    <PatchShape patch={patch}/>
    return
  }

  <g
    role="button"
    tabindex="0"
    aria-label="{if patch.ground is :wall { "Wall" } else { "Weak floor" }} {index + 1}"
    on.keydown.enter.prevent={editor.pick(:patch(index))}
    on.keydown.space.prevent={editor.pick(:patch(index))}
  >
    <PatchShape patch={patch}/>
  </g>
}

view Machine(cabinet: Cabinet, index: Size, clashes: Bool, on.choose) {
  live placing = match playback.moving {
    some((mover, partway)) if mover == index => partway
    else => Placing.of(cabinet.pose)
  }

  live pinned = if cabinet.is_pinned { ", pinned" } else { "" }

  <CabinetShape
    id="cabinet-{index}"
    class.clash={clashes}
    role="button"
    tabindex="0"
    aria-label="{cabinet.name} ({wording.tag(index)}), {cabinet.weight} kg{@pinned}"
    cabinet={cabinet}
    index={index}
    part={chip.part_of(index)}
    placing={@placing}
    on.click={on.choose()}
    on.keydown.enter.prevent={on.choose()}
    on.keydown.space.prevent={on.choose()}
  />
}
