// A clear sheet over the drawing, which takes the pointer while the room is being drawn.
import browser
import ./editor
import ./floor_view { Box }
import ./geometry { Rect }
import ./gesture { Point, handle_reach }
import ./sketch

// A press that strays by fewer pixels than this is still a click.
const slack = 5.0

pub view DrawLayer(frame: Rect) {
  // The press that's being followed. A second finger is ignored.
  var held: PointerEvent? = none
  var has_moved = false

  fn press(event: PointerEvent) {
    if event.button != 0 or editor.is_dragging { return }
    at = point_of(event, frame)

    // Otherwise the drag would also pan the picture.
    if editor.grip_at(at) is not none { event.stop_propagation() }

    await finish_entry()
    if editor.press(at) { (@held, @has_moved) = (event, false) }
  }

  fn follow(event: PointerEvent) {
    first = @held else return
    if event.id != first.id { return }
    strayed = max((event.client_x - first.client_x).abs(), (event.client_y - first.client_y).abs())
    if strayed >= slack { @has_moved = true }
    if @has_moved { editor.drag_to(point_of(event, frame)) }
  }

  if editor.outlined is some(thing) and sketch.rect_of(editor.drawing, thing) is some(rect) {
    <Box class="picked" rect={rect} rx="3"/>
    if thing is :patch(_) {
      <circle class="handle" cx={rect.right} cy={rect.bottom} r={handle_reach - 2}/>
    }
    if editor.is_dragging {
      <text class="size" x={(rect.left + rect.right) / 2} y={rect.top - 10}>
        "{rect.left}, {rect.top}"
        if thing is :patch(_) { " · {rect.width()} × {rect.depth()}" }
        " cm"
      </text>
    }
  }
  <rect
    id="sheet"
    class.crosshair={editor.tool != :select}
    x={frame.left}
    y={frame.top}
    width={frame.width()}
    height={frame.depth()}
    on.pointerdown={await press(event)}
    on.pointermove={follow(event)}
    on.pointerup={if event.id == @held?.id { editor.release() }}
    on.pointercancel={if event.id == @held?.id { editor.cancel_drag() }}
  />
}

// A finger doesn't end a field's entry as a mouse does, and it would be lost if the form then went.
fn finish_entry() {
  field = document.active_element?.as<HTMLInputElement>() else return
  field.blur()
  await next_draw()
}

fn point_of(event: PointerEvent, frame: Rect) -> Point {
  scale = F64(frame.width()) / event.width
  Point {
    x: frame.left + (event.x * scale).round().to_int_clamped(-5000, 5000),
    y: frame.top + (event.y * scale).round().to_int_clamped(-5000, 5000),
  }
}
