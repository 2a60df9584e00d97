import ./sample_rooms { at, rack, step, storeroom }

const start = storeroom([rack(150, 100, weight: 500), rack(50, 300), rack(300, 300)])
const nudge = step(0, at(150, 100), at(100, 100))
const aside = step(1, at(50, 300), at(200, 300))
const line_up = step(0, at(100, 100), at(50, 100))
const out = step(0, at(50, 100), at(50, 460))

fn after_ticks(ticks: Int) -> Job {
  var planned = Job(start)
  planned.settle([nudge, aside, line_up, out, aside.reversed()])
  for _ in 0..ticks { planned.tick() }
  planned
}

test "steps keep their phases as they're ticked, and only those to come count for helpers" {
  ticks = each(0..=5)
  listed = of(after_ticks(ticks), after_ticks(ticks).plan())
  expect listed.lines.map(it => it.phase) == [:clearing, :clearing, :leaving, :leaving, :back]
  expect listed.lines.count(it => it.is_done) == ticks and listed.shifted == [1]
  expect listed.most_helpers == [3, 3, 3, 3, 1, 0][ticks]
}

test "a job that's stuck lists just what was done" {
  var stuck = after_ticks(2)
  stuck.settle(none)
  expect of(stuck, stuck.plan()).lines.map(it => it.phase) == [:so_far, :so_far]
}
