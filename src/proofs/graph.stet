// The lemmas that graph.stet's claims rest on.
part of graph

// A sequence ends at a node, and is no shorter than that node's distance. That's true of any once
// all the nodes have been searched, and until then of one that goes no further than the search has.
pub proof fn Graph.has_stance_after(self, steps: [Step], searched: Size) {
  require searched <= @nodes.size and @has_followed_up_to(searched)
  claim if (searched == @nodes.size or steps.size <= @nodes[searched].distance)
      and play(@layout, at_rest(), steps) is some(stance) {
    @positions.get(stance) is some(at) and @nodes[at].distance <= steps.size
  }

  if not steps.is_empty() { @has_stance_after(steps[..steps.size - 1], searched) }
}

// Leaving out the taps that armed a layer gives a way to the same stance with nothing armed.
proof fn Graph.disarmed_is_no_further(self, at: Size) {
  require @is_complete() and at < @nodes.size
  claim @positions.get(@nodes[at].stance.disarmed()) is some(plain)
    and @nodes[plain].distance <= @nodes[at].distance
  decreases at

  if at > 0 {
    move = @nodes[at].moves_in[0]
    @disarmed_is_no_further(move.from)
    typing.arming_is_separate(@layout, @nodes[move.from].stance, move.step)
  }
}

// If whatever leads to a marked node is marked too, no sequence leads to one from any other.
proof fn Graph.stays_unmarked(self, marked: [Bool], start: Int, steps: [Step]) {
  require @is_complete() and marked.size == @nodes.size and 0 <= start < @nodes.size
  require every at, node in @nodes {
    if marked[at] {
      every move in node.moves_in { marked[move.from] }
    }
  }

  claim if not marked[start] and play(@layout, @nodes[start].stance, steps) is some(stance) {
    @positions.get(stance) is some(at) and not marked[at]
  }

  if steps.last() is some(last) {
    earlier = steps[..steps.size - 1]
    @stays_unmarked(marked, start, earlier)
  }
}

proof fn returns_by(layout: Layout, stance: Stance, steps: [Step]) {
  require play(layout, stance, steps) == at_rest()
  claim can_return(layout, stance)
}

proof fn returns_through(layout: Layout, stance: Stance, step: Step, next: Stance) {
  require stance.after(layout, step) == next and can_return(layout, next)
  claim can_return(layout, stance)

  prove every walk: Walk {
    if play(layout, next, walk.steps) == at_rest() { can_return(layout, stance) }
  } by {
    // The way back is this step, and then the way back from where it leads.
    returns_by(layout, stance, [step] + walk.steps)
  }
}

// A search that has come as far as `from`, and is past a limit there, shows that the layout is.
proof fn Graph.is_over_if_seen(self, from: Size, limits: Limits) {
  require from < @nodes.size and @has_followed_up_to(from)
  claim if @nodes.size > limits.stances or @nodes[from].distance > limits.steps {
    is_over(@layout, limits)
  }

  prove every at, node in @nodes { can_reach(@layout, node.stance) } by { @reaches(at) }

  if @nodes.size > limits.stances {
    has_too_many(@layout, limits, Stances { items: @nodes.map(node => node.stance) })
  } else if @nodes[from].distance > limits.steps {
    prove every walk: Walk {
      if play(@layout, at_rest(), walk.steps) == @nodes[from].stance {
        walk.steps.size > limits.steps
      }
    } by {
      @has_stance_after(walk.steps, searched: from)
    }

    prove is_beyond(@layout, @nodes[from].stance, limits.steps)
  }
}

spec fn Graph.has_followed_up_to(self, end: Int) -> Bool {
  every from in 0..end {
    every step: Step { @has_followed(from, step) }
  }
}

proof fn has_too_many(layout: Layout, limits: Limits, stances: Stances) {
  require stances.items.size > limits.stances and stances.items.all_distinct(stance => stance)
  require every stance in stances.items { can_reach(layout, stance) }
  claim is_over(layout, limits)
}

proof fn Graph.reaches(self, at: Size) {
  require at < @nodes.size
  claim can_reach(@layout, @nodes[at].stance)
  decreases at

  if at == 0 {
    reaches_by(@layout, [], at_rest())
  } else {
    move = @nodes[at].moves_in[0]
    @reaches(move.from)
    prove every walk: Walk {
      if play(@layout, at_rest(), walk.steps) == @nodes[move.from].stance {
        can_reach(@layout, @nodes[at].stance)
      }
    } by {
      reaches_by(@layout, walk.steps + [move.step], @nodes[at].stance)
    }
  }
}

proof fn reaches_by(layout: Layout, steps: [Step], stance: Stance) {
  require play(layout, at_rest(), steps) == stance
  claim can_reach(layout, stance)
}
