fn roads_of(rows: Str) -> Roads { read("from,to,minutes\n{rows}", ["A", "B", "C"]) }

fn mistake_in(rows: Str) -> Text {
  _ = roads_of(rows) catch e { return "{e.line}: {e.message}" }
  "none"
}

test "a drive takes the quickest way, through towers and junctions" {
  roads = roads_of("Depot,Market,10\nmarket,a,20\nA,B,5\ndepot,B,60")
  expect roads.drive(:depot, :tower(0)) == 30
  expect roads.drive(:depot, :tower(1)) == 35
  expect roads.drive(:tower(1), :depot) == 35
  expect roads.drive(:tower(1), :tower(1)) == 0
}

test "the way back can have its own time" {
  roads = roads_of("depot,A,50\nA,depot,30")
  expect roads.drive(:depot, :tower(0)) == 50
  expect roads.drive(:tower(0), :depot) == 30
}

test "a tower may be cut off from the depot" {
  roads = roads_of("depot,A,10\nB,C,10")
  expect [0, 1, 2].map(tower => roads.is_connected(tower)) == [true, false, false]
}

test mistake_in {
  "A,B,10"                     => "1: no road leads to the place named depot"
  "depot,A,10\nA,a,5"          => "3: a road needs two different ends"
  "depot,A,10\ndepot,A,20"     => "3: the road from depot to A is listed twice"
  "depot,A,10\nA,Bb,5\nBb,A,6" => "3: Bb isn't a tower, the depot or a junction of two roads"
  "depot,A,-1"                 => "2: minutes: must be 0 to 1000000"
}

table Place | site: Site? {
  depot     | :depot
  a         | :tower(0)
  b         | :tower(1)
  c         | :tower(2)
  junction  | none
}

// Tries every way that passes through at most `stops` other places.
fn quickest(rows: Map<(Place, Place), u8>, from: Place, to: Place, stops: Int) -> Int? {
  if from == to { return 0 }
  var ways = List<Int>()
  for next in Place.all {
    first = rows.get((from, next)) else rows.get((next, from)) else continue
    if next == to {
      ways.push(first)
    } else if stops > 0 and quickest(rows, next, to, stops - 1) is some(rest) {
      ways.push(Int(first) + rest)
    }
  }

  ways.min()
}

test "every drive is the quickest of all the ways that the sheet allows" (
  more: List<(Place, Place, u8)>,
) {
  var rows = Map<(Place, Place), u8>(), text = ""
  rows[(:depot, :junction)] = 40
  rows[(:junction, :a)] = 50
  for (from, to, minutes) in more {
    if from != to { rows[(from, to)] = minutes }
  }

  for (from, to), minutes in rows { text += "{from.name},{to.name},{minutes}\n" }
  roads = roads_of(text)
  for from in Place.all {
    for to in Place.all {
      (some(start), some(end)) = (from.site, to.site) else continue
      expected = quickest(rows, from, to, 3)
      if expected is some(minutes) { expect roads.drive(start, end) == minutes }
      if start is :depot and end is :tower(tower) {
        expect roads.is_connected(tower) == (expected is not none)
      }
    }
  }
}
