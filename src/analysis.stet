// Works out how to type each required character on a layout, and whether it has a trap.
import json { Json }
import ./graph { Graph, Limits, explore }
import ./layout { Key, Layout }
import ./typing { Step }

// How to type a character, starting at rest. The last step is the tap that types it.
pub data Sequence { character: Char, steps: List<Step> }
pub Sequence is Json

// Each required character is in one of the first two lists. `trap` is a shortest sequence after
// which there's no way back to rest.
pub data Findings { sequences: List<Sequence>, unreachable: List<Char>, trap: List<Step>? }

// Returns none if the layout is over a limit.
pub fn analyze(layout: Layout, limits: Limits) -> Findings? {
  graph = try explore(layout, limits)
  nearest = nearest_taps(layout, graph)
  var sequences = List<Sequence>(), unreachable = List<Char>()
  for character in layout.required.char_list() {
    if nearest.get(character) is some(tap) {
      steps = graph.path_to(tap.node) + [Step { action: :tap, key: tap.key }]
      sequences.push(Sequence { character, steps })
    } else {
      unreachable.push(character)
    }
  }

  Findings { sequences, unreachable, trap: shortest_trap(graph) }
}

fn shortest_trap(graph: Graph) -> List<Step>? { graph.path_to(try graph.ways_back().find(false)) }

data Tap { node: Size, key: Key }

// Finds the first node at which each character can be typed.
fn nearest_taps(layout: Layout, graph: Graph) -> Map<Char, Tap> {
  var nearest = Map<Char, Tap>()
  for position, node in graph.nodes {
    for key in 0..layout.key_count() {
      character = node.stance.character(layout, key) else continue
      if not nearest.has(character) { nearest[character] = Tap { node: position, key } }
    }
  }

  nearest
}
