// Works out which towers depend on which.
import graph
import unicode
import ./sheet { Mistake }

// `relays_for` has the names of the towers that send their traffic through this one, with `;`
// between them.
pub data Links { line: Int, name: Text, relays_for: Text }

// Returns, for each tower, the towers that depend on it directly or through other relays.
pub fn towers_behind(towers: [Links]) -> List<List<Int>> {
  var positions = Map<Text, Int>()
  for index, tower in towers { positions[unicode.name_key(tower.name)] = index }
  links = graph.Graph.of_lists(towers.map(tower => relayed_towers(tower, positions)))

  // In a ring each tower would have to come before all of the others.
  _ = links.reverse_toposort() catch ring {
    names = ring.nodes.map(node => towers[node].name).join(", ")
    fail Mistake { line: towers[ring.nodes[0]].line, message: "the relays form a ring: {names}" }
  }

  List.filled_by(towers.size, relay => {
    var behind = List<Int>()
    for tower, is_reached in links.reached([relay]) {
      if is_reached and tower != relay { behind.push(tower) }
    }

    behind
  })
}

fn relayed_towers(tower: Links, positions: Map<Text, Int>) -> List<Int> {
  var relayed = List<Int>()
  for name in tower.relays_for.split(';') {
    if name.is_blank() { continue }
    position = positions.get(unicode.name_key(name))
      else fail Mistake { line: tower.line, message: "relays_for: {name.trim()} isn't a tower" }
    relayed.push(position)
  }

  relayed
}
