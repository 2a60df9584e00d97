import ./sample_rooms { at, rack, step, storeroom }

expect [0, 25, 26, 27, 99].map(index => tag(index)) == ["A", "Z", "AA", "AB", "CV"]

expect wrapped("Nova 1200", 9) == ["Nova 1200"]
expect wrapped("Nova 1200", 8) == ["Nova", "1200"]
expect wrapped("Zuse Z23 Trommelspeicher Süd", 8) == ["Zuse Z23", "Trommel…"]
expect wrapped("  ", 8) == []

test "a step says how far, which way, and whether it's a drag" {
  var start = storeroom([rack(50, 100), rack(200, 200)])
  start.cabinets[1].has_wheels = false
  turn = step(0, at(200, 100), at(200, 100, is_turned: true))
  for (given, words) in [
    (step(0, at(50, 100), at(170, 100)), "Roll 120 cm east"),
    (step(0, at(170, 100), at(50, 100)), "Roll 120 cm west, back in place"),
    (step(1, at(200, 200), at(200, 170)), "Drag 30 cm north"),
    (step(0, at(50, 100), at(50, 460)), "Roll south, out through the door"),
    (turn, "Turn a quarter clockwise"),
    (turn.reversed(), "Turn a quarter anticlockwise"),
  ] {
    expect instruction(start, given) == words
  }
}

expect offer_text(Offer { helpers: 4, gain: :fewer_moved(1), steps: [] })
  == "With 4, move 1 cabinet fewer"
