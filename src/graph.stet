// Finds every stance that a typist can get into on a layout, and the steps between them.
part proofs/graph

import ./layout { Layout }
import ./typing { Stance, Step, Walk, at_rest, can_return, play, types_nothing }

// The stances can double with each switch key, and so can the steps that it takes to reach one.
// These limits keep a contrived layout from using up the server.
pub data Limits { stances: Size = 50_000, steps: Size = 64 }

// A step that's taken from the node at `from`.
data Move { from: Size, step: Step }

// `distance` is the fewest steps that reach the stance from rest. `moves_in` has one move from each
// other stance that leads to it, and the first is the one that found it.
pub data Node { stance: Stance, distance: Size, moves_in: List<Move> }

pub type Graph {
  pub readonly layout: Layout,
  pub readonly nodes: List<Node>,
  pub readonly positions: Map<Stance, Size>,
}
  // The first node is the stance at rest, and the others follow in order of their distance.
  claim @nodes.size > 0 and @nodes[0].stance == at_rest() and @nodes[0].distance == 0
  claim every j in 0..@nodes.size {
    every i in 0..j { @nodes[i].distance <= @nodes[j].distance }
  }
  claim every stance, at in @positions { at < @nodes.size and @nodes[at].stance == stance }
  claim every at, node in @nodes { @positions.get(node.stance) == at }
  claim every node in @nodes {
    every move in node.moves_in {
      move.from < @nodes.size and @nodes[move.from].stance.after(@layout, move.step) == node.stance
    }
  }
  claim every at in 1..@nodes.size {
    @nodes[at].moves_in.size > 0
      and @nodes[at].moves_in[0].from < at
      and @nodes[at].distance == @nodes[@nodes[at].moves_in[0].from].distance + 1
  }

// The graph has wherever this step leads from that node.
pub spec fn Graph.has_followed(self, from: Int, step: Step) -> Bool {
  node = @nodes.get(from) else return false
  next = node.stance.after(@layout, step) else return true
  next == node.stance
    or (@positions.get(next) is some(to)
      and @nodes.get(to) is some(reached)
      and reached.distance <= node.distance + 1
      and any move in reached.moves_in { move.from == from })
}

pub spec fn Graph.is_complete(self) -> Bool {
  every from in 0..@nodes.size {
    every step: Step { @has_followed(from, step) }
  }
}

pub spec data Stances { items: List<Stance> }

// More stances can be reached than the limit allows, or one of them takes too many steps.
pub spec fn is_over(layout: Layout, limits: Limits) -> Bool {
  (any stances: Stances {
    stances.items.size > limits.stances
      and stances.items.all_distinct(stance => stance)
      and every stance in stances.items { can_reach(layout, stance) }
  })
    or any stance: Stance {
      can_reach(layout, stance) and is_beyond(layout, stance, limits.steps)
    }
}

spec fn can_reach(layout: Layout, stance: Stance) -> Bool {
  any walk: Walk { play(layout, at_rest(), walk.steps) == stance }
}

spec fn is_beyond(layout: Layout, stance: Stance, steps: Int) -> Bool {
  every walk: Walk {
    if play(layout, at_rest(), walk.steps) == stance { walk.steps.size > steps }
  }
}

// Searches breadth first. Returns none if the layout is over a limit.
pub fn explore(layout: Layout, limits: Limits) -> Graph? {
  claim if result is some(graph) { graph.layout == layout and graph.is_complete() }
  claim if result is none { is_over(layout, limits) }

  var positions = Map<Stance, Size>()
  positions[at_rest()] = 0
  first = Node { stance: at_rest(), distance: 0, moves_in: [] }
  var graph = Graph { layout, nodes: [first], positions }, from = 0
  steps = every_step(layout)
  while from < graph.nodes.size {
    invariant if from < graph.nodes.size { graph.is_frontier(from) }
    invariant every earlier in 0..from {
      every step: Step { graph.has_followed(earlier, step) }
    }

    for at, step in steps {
      invariant identical(graph.layout, layout) and graph.is_frontier(from)
      invariant every earlier in 0..from {
        every other: Step { graph.has_followed(earlier, other) }
      }

      invariant every i in 0..at { graph.has_followed(from, steps[i]) }

      graph.follow(from, step)
    }

    proof graph.is_over_if_seen(from, limits)
    if graph.nodes.size > limits.stances { return none }
    if graph.nodes[from].distance > limits.steps { return none }
    from += 1
  }

  graph
}

// No node is more than a step further than this one.
spec fn Graph.is_frontier(self, from: Int) -> Bool {
  0 <= from < @nodes.size and every node in @nodes { node.distance <= @nodes[from].distance + 1 }
}

// Records where a step leads from a node.
fn Graph.follow(edit self, from: Size, step: Step) {
  proved require @is_frontier(from)
  claim identical(@layout, old @layout) and @is_frontier(from) and @has_followed(from, step)
  claim every at in 0..(old @nodes).size {
    every other: Step {
      if (old self).has_followed(at, other) { @has_followed(at, other) }
    }
  }

  next = @nodes[from].stance.after(@layout, step) else return
  if next == @nodes[from].stance { return }
  if @positions.get(next) is some(to) {
    // Many keys may toggle the same layer, and keeping them all would only take memory.
    if @nodes[to].moves_in.last()?.from != from { @nodes[to].moves_in.push(Move { from, step }) }
  } else {
    distance = @nodes[from].distance + 1
    @positions[next] = @nodes.size
    @nodes.push(Node { stance: next, distance, moves_in: [Move { from, step }] })
  }
}

fn every_step(layout: Layout) -> List<Step> {
  claim every step: Step {
    if step.key < layout.key_count() { result.has(step) }
  }

  var steps = List<Step>()
  for key in 0..layout.key_count() {
    steps.extend([
      Step { action: :tap, key },
      Step { action: :hold, key },
      Step { action: :release, key },
    ])
  }

  steps
}

// Returns a shortest sequence from rest to the node at this position.
pub fn Graph.path_to(self, position: Size) -> List<Step> {
  require position < @nodes.size
  proved require @is_complete()
  claim play(@layout, at_rest(), result) == @nodes[position].stance
  claim result.size == @nodes[position].distance
  claim types_nothing(@layout, result)
  claim terminates
  decreases position

  if position == 0 { return [] }
  move = @nodes[position].moves_in[0]

  // Typing a character only uses an arming up, and the stance that's left is nearer than this one.
  proof @disarmed_is_no_further(move.from)

  // allow(deep-input): it goes as deep as the distance, which `Limits.steps` bounds.
  @path_to(move.from) + [move.step]
}

// Returns whether there's a way back to rest from each node, by following the moves backward.
pub fn Graph.ways_back(self) -> List<Bool> {
  proved require @is_complete()
  claim result.size == @nodes.size
  claim every at, node in @nodes { result[at] == can_return(@layout, node.stance) }

  var marked = List.filled(@nodes.size, false), pending: List<Size> = [0]
  marked[0] = true
  proof returns_by(@layout, at_rest(), [])
  while pending.pop() is some(position) {
    invariant marked.size == @nodes.size and marked[0]
    invariant every at in pending { at < marked.size and marked[at] }
    invariant every at, node in @nodes {
      if marked[at] { can_return(@layout, node.stance) }
    }

    invariant every at, node in @nodes {
      if marked[at] and not pending.has(at) {
        every move in node.moves_in { marked[move.from] }
      }
    }

    for done, move in @nodes[position].moves_in {
      invariant every at in pending { at < marked.size and marked[at] }
      invariant every at, node in @nodes {
        if marked[at] { can_return(@layout, node.stance) }
      }

      invariant every at, node in @nodes {
        if marked[at] and at != position and not pending.has(at) {
          every other in node.moves_in { marked[other.from] }
        }
      }

      invariant every i in 0..done { marked[@nodes[position].moves_in[i].from] }

      proof returns_through(@layout, @nodes[move.from].stance, move.step, @nodes[position].stance)
      if not marked[move.from] {
        marked[move.from] = true
        pending.push(move.from)
      }
    }
  }

  prove every at, node in @nodes {
    every walk: Walk {
      if play(@layout, node.stance, walk.steps) == at_rest() { marked[at] }
    }
  } by {
    @stays_unmarked(marked, at, walk.steps)
  }

  marked
}
