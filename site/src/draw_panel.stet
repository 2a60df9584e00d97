// The side panel for drawing, with the figures of whatever is picked and of the room itself.
import icons { Icon }
import unicode
import ./chip { Chip }
import ./editor
import ./edits
import ./floor { DoorWidth, Offset, Patch, Side }
import ./geometry { Rect }
import ./session
import ./sketch { Thing }
import ./wording

live room = session.current.room

pub view DrawPanel() {
  match editor.picked {
    some(:cabinet(index)) => <CabinetForm key={index} index={index}/>
    some(:patch(index)) => <PatchForm key={index} index={index}/>
    else => <p class="muted">
      "Pick something on the floor to edit it, or draw more with the tools under it."
    </p>
  }
  <RoomForm/>
  <Outlook/>
}

view CabinetForm(index: Size) {
  cabinet = @room.cabinets.get(index) else return

  fn rename(typed: Str) {
    name = unicode.trim(typed)
    if not name.is_empty() { edits.change_cabinet(index, it => it.name = name) }
  }

  <section>
    <h2><Chip index={index}/>"Cabinet"<Remove/></h2>
    <div class="fields">
      <label>"Name" <input maxlength="40" value={cabinet.name} on.change={rename(value)}/></label>
      <label>
        "Weight (kg)"
        <input
          type="number"
          min="1"
          value={cabinet.weight}
          on.change={edits.change_cabinet(index, it => it.weight = value)}
        />
      </label>
      <label>
        "Width (cm)"
        <input
          type="number"
          value={cabinet.width}
          on.change={edits.change_cabinet(index, it => it.width = value)}
        />
      </label>
      <label>
        "Depth (cm)"
        <input
          type="number"
          value={cabinet.depth}
          on.change={edits.change_cabinet(index, it => it.depth = value)}
        />
      </label>
      <Position thing={:cabinet(index)} rect={cabinet.footprint()}/>
      <label>
        <input
          type="checkbox"
          checked={cabinet.has_wheels}
          on.change={edits.set_wheels(index, checked)}
        />
        "Working wheels"
      </label>
      <label>
        <input
          type="checkbox"
          checked={cabinet.is_pinned}
          on.change={edits.set_pinned(index, checked)}
        />
        "Pinned"
      </label>
      <button disabled={@room.is_out(cabinet)} on.click={editor.turn()}>
        <Icon name={icons.rotate_cw}/>"Turn it"
      </button>
      <button disabled={@room.wanted == index} on.click={editor.want(index)}>
        <Icon name={icons.log_out}/>"Get this one out"
      </button>
    </div>
    if @room.is_on_weak_floor(cabinet) {
      <p class="alert warning">"It {wording.underfoot(@room, index)}, so no plan will move it."</p>
    }
  </section>
}

view PatchForm(index: Size) {
  patch = @room.floor.patches.get(index) else return

  fn reshape(width: Int, depth: Int) {
    if index < @room.floor.patches.size and width > 0 and depth > 0 {
      edits.redraw(sketch.with_size(@room, index, width, depth))
    }
  }

  <section>
    <h2>
      if patch.ground is :wall { "Wall" } else { "Weak floor" }<Remove/>
    </h2>
    <div class="fields">
      <label>
        "Across (cm)"
        <input
          type="number"
          min="1"
          value={patch.rect.width()}
          on.change={reshape(value, patch.rect.depth())}
        />
      </label>
      <label>
        "Down (cm)"
        <input
          type="number"
          min="1"
          value={patch.rect.depth()}
          on.change={reshape(patch.rect.width(), value)}
        />
      </label>
      <Position thing={:patch(index)} rect={patch.rect}/>
      if patch.ground is :weak(limit) {
        <label>
          "Bears up to (kg)"
          <input
            type="number"
            min="1"
            value={limit}
            on.change={edits.redraw(sketch.with_patch(@room, index, Patch {
              ..patch,
              ground: :weak(value),
            }))}
          />
        </label>
      }
    </div>
  </section>
}

view Position(thing: Thing, rect: Rect) {
  fn move_to(left: Int, top: Int) {
    edits.redraw(sketch.with_corner(@room, thing, left.clamp(-5000, 5000), top.clamp(-5000, 5000)))
  }

  <label>
    "From west wall (cm)"
    <input type="number" value={rect.left} on.change={move_to(value, rect.top)}/>
  </label>
  <label>
    "From north wall (cm)"
    <input type="number" value={rect.top} on.change={move_to(rect.left, value)}/>
  </label>
}

view Remove() {
  <button class="ghost small remove" on.click={editor.remove()}>
    <Icon name={icons.trash_2}/>"Remove"
  </button>
}

view RoomForm() {
  (width, depth, door) = (@room.floor.width, @room.floor.depth, @room.floor.door)

  fn move_door(side: Side, start: Offset) { edits.redraw(sketch.with_door_in(@room, side, start)) }
  fn set_opening(opening: DoorWidth) {
    edits.redraw(sketch.with_door(@room, @room.floor.door.side, @room.floor.door.start, opening))
  }

  <section>
    <h2>"Room"</h2>
    <div class="fields">
      <label>
        "West to east (cm)"
        <input type="number" value={width} on.change={edits.resize(value, depth)}/>
      </label>
      <label>
        "North to south (cm)"
        <input type="number" value={depth} on.change={edits.resize(width, value)}/>
      </label>
    </div>
    <div class="fields thirds">
      <label>
        "Door's wall"
        <select value={door.side} on.change={move_door(value, door.start)}>
          for side in Side.all {
            <option value={side.name} disabled={not @room.floor.can_have_door(side)}>
              {side.name}
            </option>
          }
        </select>
      </label>
      <label>
        "Opening (cm)"
        <input type="number" value={door.width} on.change={set_opening(value)}/>
      </label>
      <label>
        "Starts at (cm)"
        <input type="number" value={door.start} on.change={move_door(door.side, value)}/>
      </label>
    </div>
  </section>
}

// What the search makes of the drawing so far.
view Outlook() {
  <p class="outlook" role="status">
    if session.is_searching {
      "Searching for a way…"
    } else if not @room.clashes().is_empty() {
      "Overlapping: {wording.titles(@room, @room.clashes())}."
    } else if session.current.outlook == :stuck {
      "No way out was found. The Plan tab says why."
    } else if @room.wanted is none {
      "No cabinet is chosen to come out yet."
    } else {
      "The plan has {session.plan.steps.size.with_noun("step", "steps")} to go, and moves {session.listing.shifted.size.with_noun("other cabinet", "other cabinets")}."
    }
  </p>
}
