// Computer Storeroom Shuffle: a planner for getting one heavy cabinet out of a packed room.
import site
import widgets/dialog
import widgets/tabs
import widgets/toasts
import widgets/tooltips
import ./draw_panel { DrawPanel }
import ./editor { Pane }
import ./inventory { Inventory }
import ./keys
import ./legend { Legend }
import ./plan_panel { PlanPanel }
import ./player { Player }
import ./stage { Stage }
import ./tool_bar { ToolBar }
import ./top_bar { TopBar }

// The search is about four times as fast in Wasm.
const config = site.Config { base: "./", wasm: ["site/src/planner"] }

view Page() {
  <div class="app" on.keydown={keys.press(event)}>
    <TopBar/>
    <main class="floor-side">
      <div class="scene"><Stage/><Legend/></div>
      if editor.is_drawing { <ToolBar/> } else { <Player/> }
    </main>
    <SidePanel/>
    <keys.Help/>
    <dialog.ConfirmDialog/>
    <toasts.ToastList/>
    <tooltips.Tooltips/>
  </div>
}

view SidePanel() {
  <aside class="side">
    <tabs.Tabs
      id="panes"
      aria-label="Panels"
      items={Pane.all}
      selected={editor.pane}
      on.select={editor.show(value)}
    >
      view label(pane) { {pane.label} }
    </tabs.Tabs>
    <tabs.Panel id="panes" class="pane">
      match editor.pane {
        :plan => <PlanPanel/>
        :draw => <DrawPanel/>
        :cabinets => <Inventory/>
      }
    </tabs.Panel>
  </aside>
}
