import ./sample_rooms { corridor, into_alcove, rack, storeroom, wall }

fn offer_for(start: Room, helpers: Helpers) -> (Int, Gain)? {
  request = Request { room: start, crew: Crew { helpers }, effort }
  offer = try with_more_helpers(request, best_steps(request))
  (offer.helpers, offer.gain)
}

test "more helpers are suggested only if they'd do better" {
  // One gate has two light cabinets in it, and the other has one that takes 4 helpers.
  cabinets = [rack(50, 40), rack(40, 150), rack(40, 230), rack(260, 190, weight: 700)]
  gates = storeroom(cabinets, patches: [wall(80, 110, 220, 270)], width: 300)
  expect offer_for(gates, 1) == (4, :fewer_moved(1))
  expect offer_for(gates, 4) is none
  expect offer_for(corridor(), 0) == (3, :a_way_out)
  expect offer_for(corridor().after(into_alcove), 2) == (3, :more_put_back)
}

test "six helpers are suggested for a cabinet that takes six, though others take fewer" {
  bystanders = List.filled_by(4, i => rack(300, 50 + 90 * i, weight: 300 + 200 * i))
  expect offer_for(storeroom([rack(50, 40, weight: 1100)] + bystanders), 1) == (6, :a_way_out)
}

type Hands = Int where 1 <= it <= max_helpers

test "the fewest helpers who can get it out are suggested, whatever else is in the room" (
  wanted_takes: Hands,
  blocker_takes: Hands,
  others_take: [Hands; 8],
) {
  set_time_limit(120s)

  // The others are walled off from the corridor, and need never move.
  var start = corridor()
  start.floor.width = 300
  start.floor.patches.push(wall(120, 0, 130, 400))
  start.cabinets[0].weight = 200 * wanted_takes
  (start.cabinets[1].weight, start.cabinets[1].has_wheels) = (200 * blocker_takes, true)
  for i, takes in others_take {
    start.cabinets.push(rack(170 + 80 * (i % 2), 50 + 90 * (i / 2), weight: 200 * takes))
  }

  expect offer_for(start, 0) == (max(wanted_takes, blocker_takes), :a_way_out)
}
