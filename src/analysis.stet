// Works out how to type each required character on a layout, and whether it has a trap.
import json { Json }
import ./graph { Graph, Limits, explore, is_over }
import ./layout { Key, Layout }
import ./typing { Step, Walk, at_rest, play, traps, types, types_nothing }

// How to type a character, starting at rest. The last step is the tap that types it, and no other
// types anything.
pub data Sequence { character: Char, steps: List<Step> }
pub Sequence is Json

// Each required character is in one of the first two lists. `trap` is a shortest sequence after
// which there's no way back to rest.
pub data Findings { sequences: List<Sequence>, unreachable: List<Char>, trap: List<Step>? }

pub spec fn is_shortest(layout: Layout, sequence: Sequence) -> Bool {
  types(layout, sequence.steps, sequence.character)
    and types_nothing(layout, sequence.steps[..sequence.steps.size - 1])
    and every other: Walk {
      if types(layout, other.steps, sequence.character) { sequence.steps.size <= other.steps.size }
    }
}

pub spec fn is_unreachable(layout: Layout, character: Char) -> Bool {
  every walk: Walk { not types(layout, walk.steps, character) }
}

pub spec fn are_right(layout: Layout, sequences: [Sequence], unreachable: [Char]) -> Bool {
  (every sequence in sequences { is_shortest(layout, sequence) })
    and (every character in unreachable {
      layout.required.char_list().has(character) and is_unreachable(layout, character)
    })
    and every character in layout.required.char_list() {
      unreachable.has(character) or any sequence in sequences { sequence.character == character }
    }
}

// It's none only if the layout has no trap.
pub spec fn is_shortest_trap(layout: Layout, trap: List<Step>?) -> Bool {
  match trap {
    some(steps) => traps(layout, steps) and every other: Walk {
      if traps(layout, other.steps) { steps.size <= other.steps.size }
    }
    none => every walk: Walk { not traps(layout, walk.steps) }
  }
}

// Returns none if the layout is over a limit.
pub fn analyze(layout: Layout, limits: Limits) -> Findings? {
  claim if result is none { is_over(layout, limits) }
  claim if result is some(found) { are_right(layout, found.sequences, found.unreachable) }
  claim if result is some(found) { is_shortest_trap(layout, found.trap) }
  claim if result is some(found) and found.unreachable.is_empty() {
    found.sequences.map(sequence => sequence.character) == layout.required.char_list()
  }

  graph = try explore(layout, limits)
  nearest = nearest_taps(graph)
  var sequences = List<Sequence>(), unreachable = List<Char>()
  required = layout.required.char_list()
  for character in required {
    // Each character so far has a shortest sequence.
    invariant every sequence in sequences { is_shortest(layout, sequence) }

    // Or else it has none at all.
    invariant every lost in unreachable { required.has(lost) and is_unreachable(layout, lost) }

    match sequence_for(graph, nearest, character) {
      some(sequence) => sequences.push(sequence)
      none => unreachable.push(character)
    }
  }

  Findings { sequences, unreachable, trap: shortest_trap(graph) }
}

fn shortest_trap(graph: Graph) -> List<Step>? {
  proved require graph.is_complete()
  claim is_shortest_trap(graph.layout, result)

  first = graph.ways_back().find(false)
  prove every walk: Walk {
    if traps(graph.layout, walk.steps) {
      first is some(at) and graph.nodes[at].distance <= walk.steps.size
    }
  } by {
    graph.has_stance_after(walk.steps, searched: graph.nodes.size)
  }

  graph.path_to(try first)
}

data Tap { node: Size, key: Key }

// `nearest` has, for each character that can be typed before `end`, the first node that types it.
spec fn are_nearest(graph: Graph, nearest: Map<Char, Tap>, end: Int) -> Bool {
  (every character, tap in nearest {
    tap.node <= end
      and graph.nodes.get(tap.node) is some(node)
      and node.stance.character(graph.layout, tap.key) == character
  })
    and every at in 0..graph.nodes.size {
      every key: Key {
        if at < end { is_covered(graph, nearest, at, key) }
      }
    }
}

spec fn is_covered(graph: Graph, nearest: Map<Char, Tap>, at: Int, key: Key) -> Bool {
  if graph.nodes.get(at) is some(node)
      and node.stance.character(graph.layout, key) is some(character) {
    nearest.get(character) is some(tap) and tap.node <= at
  }
}

fn nearest_taps(graph: Graph) -> Map<Char, Tap> {
  claim are_nearest(graph, result, graph.nodes.size)

  var nearest = Map<Char, Tap>()
  for position, node in graph.nodes {
    invariant are_nearest(graph, nearest, position)

    for key in 0..graph.layout.key_count() {
      invariant are_nearest(graph, nearest, position)
      invariant every done: Key {
        if done < key { is_covered(graph, nearest, position, done) }
      }

      character = node.stance.character(graph.layout, key) else continue
      if not nearest.has(character) { nearest[character] = Tap { node: position, key } }
    }
  }

  nearest
}

fn sequence_for(graph: Graph, nearest: Map<Char, Tap>, character: Char) -> Sequence? {
  proved require graph.is_complete() and are_nearest(graph, nearest, graph.nodes.size)
  claim match result {
    some(sequence) => sequence.character == character and is_shortest(graph.layout, sequence)
    none => is_unreachable(graph.layout, character)
  }

  prove every walk: Walk {
    if types(graph.layout, walk.steps, character) {
      nearest.get(character) is some(found) and graph.nodes[found.node].distance < walk.steps.size
    }
  } by {
    graph.has_stance_after(walk.steps[..walk.steps.size - 1], searched: graph.nodes.size)
  }

  tap = try nearest.get(character)
  Sequence { character, steps: graph.path_to(tap.node) + [Step { action: :tap, key: tap.key }] }
}
