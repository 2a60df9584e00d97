import ./room { Margin, Room, Step }
import ./sample_rooms { at, rack, step, storeroom }

// The first cabinet's way out is tight if it keeps to the west wall, and the second is in nobody's
// way.
fn drafted(margin: Margin, steps: [Step]) -> Draft {
  var made = Draft { room: Room { ..storeroom([rack(30, 100), rack(300, 300)]), margin } }
  made.follow(steps)
  made
}

fn out_at(x: Int) -> List<Step> {
  leaving = step(0, at(x, 100), at(x, 460))
  if x == 30 { [leaving] } else { [step(0, at(30, 100), at(x, 100)), leaving] }
}

test "a shorter push beats a longer one, but not clearly" {
  (near, far) = (drafted(0, out_at(40)), drafted(0, out_at(50)))
  expect beats(near, far) and not beats(far, near)
  expect not clearly_beats(near, far) and clearly_beats(drafted(0, out_at(30)), near)
}

test "a push that only narrows a tight step's shortfall is easier, but is no better" {
  (scraping, centred) = (drafted(30, out_at(30)), drafted(30, out_at(50)))
  expect is_easier(centred, scraping) and clearly_beats(scraping, centred)
}

test "a way out isn't judged by what it has yet to put back" {
  aside = step(1, at(300, 300), at(300, 200))
  parked = drafted(0, [aside] + out_at(30))
  whole = drafted(0, [aside] + out_at(30) + [aside.reversed()])
  expect beats(whole, parked) and is_better_way_out(parked, whole)
}
