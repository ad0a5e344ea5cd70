fn roads_of(rows: Str) -> Roads { read("from,to,minutes\n{rows}", ["A", "B", "C"]) }

fn mistake_in(rows: Str) -> Text {
  _ = roads_of(rows) catch e { return "{e.line}: {e.message}" }
  "none"
}

test "a drive takes the quickest way, through towers and junctions" {
  roads = roads_of("Depot,Market,10\nmarket,a,20\nA,B,5\ndepot,B,60")
  expect roads.drive(:depot, :tower(0)) == 30
  expect roads.drive(:depot, :tower(1)) == 35
  expect roads.drive(:tower(1), :depot) == 35
  expect roads.drive(:tower(1), :tower(1)) == 0
}

test "the way back can have its own time" {
  roads = roads_of("depot,A,50\nA,depot,30")
  expect roads.drive(:depot, :tower(0)) == 50
  expect roads.drive(:tower(0), :depot) == 30
}

test "a tower may be cut off from the depot" {
  roads = roads_of("depot,A,10\nB,C,10")
  expect [0, 1, 2].map(tower => roads.is_connected(tower)) == [true, false, false]
}

test mistake_in {
  "A,B,10"                     => "1: no road leads to the place named depot"
  "depot,A,10\nA,a,5"          => "3: a road needs two different ends"
  "depot,A,10\ndepot,A,20"     => "3: the road from depot to A is listed twice"
  "depot,A,10\nA,Bb,5\nBb,A,6" => "3: Bb isn't a tower, the depot or a junction of two roads"
  "depot,A,-1"                 => "2: minutes: must be 0 to 1000000"
}
