// Finds every stance that a typist can get into on a layout, and the steps between them.
import ./layout { Layout }
import ./typing { Action, Stance, Step, at_rest }

// The stances can double with each switch key, and so can the steps that it takes to reach one.
// These limits keep a contrived layout from using up the server.
pub data Limits { stances: Size = 50_000, steps: Size = 64 }

// A step that's taken from the node at `from`.
data Move { from: Size, step: Step }

// `distance` is the fewest steps that reach the stance from rest. `moves_in` has one move from each
// other stance that leads to it, and the first is the one that found it.
pub data Node { stance: Stance, distance: Size, moves_in: List<Move> }

// The first node is the stance at rest, and the others follow in order of their distance.
pub type Graph { pub readonly nodes: List<Node> }

// Searches breadth first. Returns none if the layout is over a limit.
pub fn explore(layout: Layout, limits: Limits) -> Graph? {
  var nodes: List<Node> = [Node { stance: at_rest(), distance: 0, moves_in: [] }]
  var positions = Map<Stance, Size>(), from = 0
  positions[at_rest()] = 0
  steps = every_step(layout)
  while from < nodes.size {
    (stance, distance) = (nodes[from].stance, nodes[from].distance)
    for step in steps {
      next = stance.after(layout, step) else continue
      if next == stance { continue }
      if positions.get(next) is some(to) {
        // Many keys may toggle the same layer, and keeping them all would only take memory.
        if nodes[to].moves_in.last()?.from != from { nodes[to].moves_in.push(Move { from, step }) }
      } else {
        if nodes.size >= limits.stances or distance >= limits.steps { return none }
        positions[next] = nodes.size
        nodes.push(Node { stance: next, distance: distance + 1, moves_in: [Move { from, step }] })
      }
    }

    from += 1
  }

  Graph { nodes }
}

fn every_step(layout: Layout) -> List<Step> {
  var steps = List<Step>()
  for key in 0..layout.key_count() {
    for action in Action.all { steps.push(Step { action, key }) }
  }

  steps
}

// Returns a shortest sequence from rest to the node at this position.
pub fn Graph.path_to(self, position: Size) -> List<Step> {
  if position == 0 { return [] }
  move = @nodes[position].moves_in[0]
  @path_to(move.from) + [move.step]
}

// Returns whether there's a way back to rest from each node, by following the moves backward.
pub fn Graph.ways_back(self) -> List<Bool> {
  var returns = List.filled(@nodes.size, false), pending: List<Size> = [0]
  returns[0] = true
  while pending.pop() is some(position) {
    for move in @nodes[position].moves_in {
      if not returns[move.from] {
        returns[move.from] = true
        pending.push(move.from)
      }
    }
  }

  returns
}
