expect [0, 25, 26, 27, 99].map(index => tag(index)) == ["A", "Z", "AA", "AB", "CV"]

expect wrapped("Nova 1200", 9) == ["Nova 1200"]
expect wrapped("Nova 1200", 8) == ["Nova", "1200"]
expect wrapped("Zuse Z23 Trommelspeicher Süd", 8) == ["Zuse Z23", "Trommel…"]
expect wrapped("  ", 8) == []
