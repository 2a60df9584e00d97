// The bar under the drawing while the room is being drawn.
import icons { Icon }
import ./editor
import ./gesture { Tool }

pub view ToolBar() {
  <div class="under-floor">
    <div class="segmented" role="group" aria-label="Tools">
      for tool in Tool.all {
        <button aria-pressed={editor.tool == tool} on.click={editor.choose_tool(tool)}>
          match tool {
            :select => <Icon name={icons.move}/>
            :cabinet => <Icon name={icons.server}/>
            :wall => <Icon name={icons.brick_wall}/>
            :weak => <Icon name={icons.triangle_alert}/>
          }
          {tool.label}
        </button>
      }
    </div>
    <p class="muted">
      {editor.tool.hint}
      if editor.tool != :select {
        " "
        <button class="link" on.click={editor.add_anywhere()}>"Or add one in a free spot"</button>
      }
    </p>
  </div>
}
