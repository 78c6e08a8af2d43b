// The lemmas that graph.stet's claims rest on.
part of graph

// Every sequence ends at a node, and is no shorter than that node's distance.
pub proof fn Graph.has_every_stance(self, steps: [Step]) {
  require @is_complete()
  claim if play(@layout, at_rest(), steps) is some(stance) {
    @positions.get(stance) is some(at) and @nodes[at].distance <= steps.size
  }

  if steps.last() is some(last) { @has_every_stance(steps[..steps.size - 1]) }
}

// If whatever leads to a marked node is marked too, no sequence leads to one from any other.
proof fn Graph.stays_unmarked(self, marked: [Bool], start: Int, steps: [Step]) {
  require @is_complete() and marked.size == @nodes.size and 0 <= start < @nodes.size
  require every at, node in @nodes {
    if marked[at] {
      every move in node.moves_in { marked[move.from] }
    }
  }

  claim if not marked[start] and play(@layout, @nodes[start].stance, steps) is some(stance) {
    @positions.get(stance) is some(at) and not marked[at]
  }

  if steps.last() is some(last) {
    earlier = steps[..steps.size - 1]
    @stays_unmarked(marked, start, earlier)
  }
}

proof fn returns_by(layout: Layout, stance: Stance, steps: [Step]) {
  require play(layout, stance, steps) == at_rest()
  claim can_return(layout, stance)
}

proof fn returns_through(layout: Layout, stance: Stance, step: Step, next: Stance) {
  require stance.after(layout, step) == next and can_return(layout, next)
  claim can_return(layout, stance)

  prove every walk: Walk {
    if play(layout, next, walk.steps) == at_rest() { can_return(layout, stance) }
  } by {
    plays_on(layout, stance, step, next, walk.steps)

    // The way back is this step, and then the way back from where it leads.
    returns_by(layout, stance, [step] + walk.steps)
  }
}

proof fn plays_on(layout: Layout, stance: Stance, step: Step, next: Stance, steps: [Step]) {
  require stance.after(layout, step) == next
  claim play(layout, stance, [step] + steps) == play(layout, next, steps)

  if not steps.is_empty() {
    plays_on(layout, stance, step, next, steps[..steps.size - 1])
  }
}
