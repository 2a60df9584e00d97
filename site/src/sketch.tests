import ./sample_rooms { at, rack, step, storeroom, strewn, wall }

const start =
  storeroom([rack(50, 100), rack(200, 200), rack(300, 300)], patches: [wall(180, 180, 280, 200)])

const departed = start.after(step(0, at(50, 100), at(50, 460)))

test "a cabinet is picked before the patch under it" {
  expect thing_at(start, 200, 190) == :cabinet(1) and thing_at(start, 250, 190) == :patch(0)
  expect thing_at(start, 50, 410) == :door and thing_at(start, 150, 410) is none
}

test "a dragged cabinet snaps to the grid, and stops at the wall" {
  expect shifted(start, :cabinet(1), 34, -900).cabinets[1].pose == at(230, 40)
}

test "a cabinet that a step left off the grid only snaps back to it in the way that it's moved" {
  parked = start.after(step(2, at(300, 300), at(343, 355)))
  expect shifted(parked, :cabinet(2), -10, 0).cabinets[2].pose == at(330, 355)
  expect shifted(parked, :cabinet(2), -31, -32).cabinets[2].pose == at(310, 320)
  expect turned(parked, 2).cabinets[2].pose == at(343, 355, is_turned: true)
  expect resized(parked, 500, 500).cabinets == parked.cabinets
}

test "a cabinet that's off the grid is nudged only once it has grown into the wall" {
  parked = start.after(step(2, at(300, 300), at(343, 355)))
  (depth, y) = each((90, 355), (92, 350))
  expect with_cabinet(parked, 2, Cabinet { ..parked.cabinets[2], depth }).cabinets[2].pose
    == at(343, y)
}

test "a cabinet that's as wide as the room is drawn inside it" {
  narrow = storeroom([rack(50, 100)], width: 110)
  expect with_cabinet(narrow, 0, Cabinet { ..narrow.cabinets[0], width: 110 }).clashes() == []
}

test "a cabinet that has left stays outside when its size is corrected" {
  (outside, nudged) = each(
    (at(50, 460), at(50, 465)),
    (at(50, -60), at(50, -65)),
    (at(450, 50), at(455, 50)),
    (at(-50, 50), at(-55, 50)),
  )
  left = start.after(step(0, at(50, 100), outside))
  grown = with_cabinet(left, 0, Cabinet { ..left.cabinets[0], width: 70, depth: 90 })
  expect grown.is_wanted_out() and grown.cabinets[0].pose == nudged
}

test "a cabinet that has left isn't brought back by a turn or a nudge, but can be dragged in" {
  expect turned(departed, 0) == departed
  expect shifted(departed, :cabinet(0), each(-10, 0, 10), each(-10, 0, 10)) == departed
  expect shifted(departed, :cabinet(0), 0, -160).cabinets[0].pose == at(50, 300)
}

test "the door goes to the nearest wall, and stays within it" {
  expect with_door_near(start, 395, 200).floor.door == Door { side: :east, start: 150, width: 100 }
  expect with_door_near(start, 390, -15).floor.door == Door { side: :north, start: 300, width: 100 }
}

test "a measured door is nudged along its wall without snapping, and isn't carried to a short one" {
  narrow = storeroom([rack(50, 100)], depth: 105, door_at: 103, door_width: 106)
  expect shifted(narrow, :door, 0, 10) == narrow
  expect shifted(narrow, :door, 10, 0).floor.door == Door { side: :south, start: 113, width: 106 }
  expect with_door_near(narrow, 395, 50) == narrow
}

test "the wanted cabinet is still the same one after another is removed" {
  third = Room { ..start, wanted: 2 }
  expect without(third, :cabinet(0)).wanted == 1 and without(third, :cabinet(2)).wanted is none
  expect without(start, :cabinet(1)).wanted == 0
}

test "a room of any size holds all that was in it" (width: Span, depth: Span, seed: u8) {
  changed = resized(strewn(seed, 5), width, depth)
  expect changed.cabinets.all(it => changed.floor.area().holds(it.footprint()))
  expect changed.floor.patches.all(it => changed.floor.area().holds(it.rect))
}

test "new cabinets fill the free floor, each with its own name, up to the limit" {
  var filling = storeroom([rack(50, 100)], width: 700, depth: 800)
  while with_new_cabinet(filling, free_spot(filling, 60, 80)) is some((fuller, _)) {
    filling = fuller
  }

  expect filling.cabinets.size == max_cabinets and filling.clashes() == []
  expect Set.of(filling.cabinets.map(it => it.name)).size == max_cabinets
}
