// Reads the sheet of roads, and finds the quickest drive between any two sites.
import csv
import graph
import unicode
import ./sheet { Mistake, Name, Row }

// A tower is known by its position in the list of towers.
pub type Site = depot | tower(Int)

// The depot is place 0, and tower n is place n + 1. A drive is none if no road leads there.
// `junctions` has the other places, in the order and spelling in which the sheet first has them.
pub type Roads { minutes: List<List<Size?>>, pub readonly junctions: List<Text> }

pub const depot_name = "depot"

type RoadMinutes = Int where 0 <= it <= 1_000_000  // The limit only keeps sums from overflowing.
data RoadRow { from: Name, to: Name, minutes: RoadMinutes }
RoadRow is csv.Csv

fn Site.place(self) -> Int {
  match self {
    :depot => 0
    :tower(tower) => tower + 1
  }
}

// Every road can be driven both ways, so there's a drive between any two sites that are connected.
pub fn Roads.is_connected(self, tower: Int) -> Bool { @minutes[0][tower + 1] is not none }

// Whether there's a drive between these sites, and it takes this long.
pub spec fn Roads.takes(self, from: Site, to: Site, minutes: Int) -> Bool {
  row = @minutes.get(if from is :tower(tower) { tower + 1 } else { 0 }) else return false
  cell = row.get(if to is :tower(tower) { tower + 1 } else { 0 }) else return false
  cell is some(found) and found == minutes
}

pub fn Roads.drive(self, from: Site, to: Site) -> Int {
  claim @takes(from, to, result)

  @minutes[from.place()][to.place()] else panic("runs only visit towers that are connected")
}

// A name that's neither a tower nor the depot is a junction. A junction with one neighbor leads
// nowhere, so it's much more likely to be a misspelled tower. Returns each place's number, and the
// junctions' names.
fn number_places(rows: [Row<RoadRow>], tower_names: [Text]) -> (Map<Text, Int>, List<Text>) {
  var places = Map.of_pairs([(Text(depot_name), 0)]), neighbors = Map<Text, Set<Text>>()
  for tower, name in tower_names { places[unicode.name_key(name)] = tower + 1 }
  for row in rows {
    from = unicode.name_key(row.cells.from)
    to = unicode.name_key(row.cells.to)
    if from == to {
      fail Mistake { line: row.line, message: "a road needs two different ends" }
    }

    _ = neighbors.get_or_insert(from, Set()).add(to)
    _ = neighbors.get_or_insert(to, Set()).add(from)
  }

  if not neighbors.has(depot_name) {
    fail Mistake { line: 1, message: "no road leads to the place named {depot_name}" }
  }

  var junctions = List<Text>()
  for row in rows {
    for name in [row.cells.from, row.cells.to] {
      key = unicode.name_key(name)
      if places.has(key) { continue }
      if neighbors[key].size < 2 {
        message = "{name} isn't a tower, the depot or a junction of two roads"
        fail Mistake { line: row.line, message }
      }

      places[key] = places.size
      junctions.push(name)
    }
  }

  (places, junctions)
}

// A road takes as long in both directions, unless the way back has a row of its own.
fn one_way_roads(rows: [Row<RoadRow>], places: Map<Text, Int>) -> Map<(Int, Int), u32> {
  var roads = Map<(Int, Int), u32>()
  for row in rows {
    ends = (places[unicode.name_key(row.cells.from)], places[unicode.name_key(row.cells.to)])
    if roads.has(ends) {
      message = "the road from {row.cells.from} to {row.cells.to} is listed twice"
      fail Mistake { line: row.line, message }
    }

    roads[ends] = u32(row.cells.minutes)
  }

  for (from, to), minutes in copy roads {
    if not roads.has((to, from)) { roads[(to, from)] = minutes }
  }

  roads
}

pub fn read(text: Str, tower_names: [Text]) -> Roads {
  rows = sheet.rows<RoadRow>(text)
  (places, junctions) = number_places(rows, tower_names)
  roads = one_way_roads(rows, places)
  network = graph.Network.from_edges(places.size, roads.keys())
    else panic("every end of a road has a number")
  costs = roads.values()
  site_count = tower_names.size + 1
  minutes = List.filled_by(site_count, from => {
    // allow(slow-guard): it checks a list of one start.
    paths = network.shortest_paths([from], costs)
    List.filled_by(site_count, to => paths.cost(to).map(cost => Size(cost)))
  })

  Roads { minutes, junctions }
}
