// The towers are named A, B, C and so on.
fn behind(relays_for: [Str]) -> List<List<Int>> {
  towers_behind(List.filled_by(relays_for.size, index => {
    Links { line: index + 2, name: "ABCD"[index..index + 1], relays_for: relays_for[index] }
  }))
}

test "a tower is behind every relay on its way, and is counted once" {
  expect behind(["", "c ; D;", "A", "A"]) == [[], [0, 2, 3], [0], [0]]
}

test "an unknown tower is refused" {
  expect behind(["B", "Z"]) fails Mistake { line: 3, message: "relays_for: Z isn't a tower" }
}

test "a ring is refused" {
  expect behind(["B", "C", "A"]) fails Mistake {
    line: 2,
    message: "the relays form a ring: A, B, C",
  }

  expect behind(["", "B"]) fails Mistake { line: 3, message: "the relays form a ring: B" }
}

type Position = Int where 0 <= it < 4

test "a tower is behind a relay exactly when a chain of links leads to it" (
  links: List<(Position, Position)>,
) {
  var cells = List.filled(4, Text("")), reaches = Set<(Int, Int)>()
  for (relay, tower) in links {
    cells[relay] += "ABCD"[tower..tower + 1] + ";"
    _ = reaches.add((relay, tower))
  }

  for _ in 0..4 {
    for (from, middle) in copy reaches {
      for (relay, tower) in links {
        if relay == middle { _ = reaches.add((from, tower)) }
      }
    }
  }

  if reaches.any(((from, to)) => from == to) {
    expect behind(cells.map(cell => cell[..])) fails Mistake { .. }
  } else {
    expect behind(cells.map(cell => cell[..]))
      == List.filled_by(4, relay => [0, 1, 2, 3].filter(tower => reaches.has((relay, tower))))
  }
}
