// Computer Storeroom Shuffle: a planner for getting one heavy cabinet out of a packed room.
import site
import ./plan_panel { PlanPanel }
import ./player { Player }
import ./stage { Stage }
import ./top_bar { TopBar }

// The search is about four times as fast in Wasm.
const config = site.Config { base: "./", wasm: ["site/src/planner"] }

view Page() {
  <div class="app">
    <TopBar/>
    <main class="floor-side"><Stage/><Player/></main>
    <aside class="panel"><PlanPanel/></aside>
  </div>
}
