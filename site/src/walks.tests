import ./model
import ./sample_rooms { rack, storeroom, strewn, wall }

test "a walk starts outside the middle of the door, and takes the short way round" {
  start = Room { ..storeroom([rack(250, 50)], patches: [wall(200, 0, 220, 360)]), person: 40 }
  walk = open(start, 0) else panic("the gap is wide enough")
  expect walk[0] == Place { x: 30, y: 420 } and walk[1] == Place { x: 30, y: 360 }
  expect walk.size == 4 and walk[3] == Place { x: 220, y: 90 }
  expect open(Room { ..start, person: 41 }, 0) is none and open(start.on_rails(), 0) is none
}

test "a walk goes through the cabinet with the lower toll" {
  cabinets = [rack(150, 50), rack(50, 200, width: 100), rack(250, 200, width: 100)]
  gates = Room {
    ..storeroom(cabinets, patches: [wall(100, 150, 200, 250)], width: 300),
    person: 40,
  }

  (west, east, passed) = each((5000, 9000, 1), (9000, 5000, 2))
  var meter = Meter {}
  walk = cheapest(gates, 0, [0, west, east], edit meter) else panic("both gates lead there")
  expect gates.standing_on(sweeps(walk, 40)) == [passed]
}

test "there's a walk just if the cabinet is reached, and each centimetre of it is clear" {
  set_time_limit(120s)
  seed = each(0..200)
  start = Room { ..strewn(seed, 3 + seed % 7), person: 20 + seed * 7 % 61 }
  for index in 0..start.cabinets.size {
    expect (open(start, index) is not none) == start.is_reached(index)
    walk = open(start, index) else continue
    var at = walk[0]
    expect not at.square(start.person).overlaps(start.floor.outline())
    for corner in walk {
      expect corner.x == at.x or corner.y == at.y
      while at != corner {
        at = Place {
          x: at.x + (corner.x - at.x).clamp(-1, 1),
          y: at.y + (corner.y - at.y).clamp(-1, 1),
        }

        expect model.can_stand(start, at.x, at.y)
      }
    }

    expect model.touches(start, index, at.x, at.y)
  }
}
