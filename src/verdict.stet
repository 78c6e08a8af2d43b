// Decides whether a layout may be accepted.
import json { Json }
import ./analysis { Sequence, is_shortest, is_shortest_trap, is_unreachable }
import ./graph { Limits, is_over }
import ./layout { Layout }
import ./typing { Step, Walk, at_rest, can_return, play }

pub spec fn is_sound(layout: Layout, sequences: [Sequence]) -> Bool {
  types_all_required(layout, sequences) and always_returns(layout)
}

// There is one shortest sequence for each required character, in their order, and no other.
spec fn types_all_required(layout: Layout, sequences: [Sequence]) -> Bool {
  (every sequence in sequences { is_shortest(layout, sequence) })
    and sequences.map(sequence => sequence.character) == layout.required.char_list()
    and every character in layout.required.char_list() {
      any sequence in sequences { sequence.character == character }
    }
}

spec fn always_returns(layout: Layout) -> Bool {
  every walk: Walk {
    if play(layout, at_rest(), walk.steps) is some(stance) { can_return(layout, stance) }
  }
}

// A layout that may be accepted. Only `judge` makes one.
pub type Sound { pub readonly layout: Layout, pub readonly sequences: List<Sequence> }
  claim is_sound(@layout, @sequences)

// If the layout is `too_complex` to explore, nothing else is known about it.
pub data Flaws { unreachable: List<Char> = [], trap: List<Step>? = none, too_complex: Bool = false }
pub Flaws is Json { writes_null = true }

pub type Verdict = sound(Sound) | flawed(Flaws)

// The layout has a flaw, and these are all of them.
spec fn are_flaws_of(layout: Layout, flaws: Flaws) -> Bool {
  (flaws.unreachable.size > 0 or flaws.trap is not none)
    and is_shortest_trap(layout, flaws.trap)
    and (every character in flaws.unreachable { layout.required.char_list().has(character) })
    and every character in layout.required.char_list() {
      flaws.unreachable.has(character) == is_unreachable(layout, character)
    }
}

pub spec fn is_verdict_on(layout: Layout, verdict: Verdict) -> Bool {
  match verdict {
    :sound(sound) => sound.layout == layout
    // The limits are those in NOTES.md, and not whatever the code passes.
    :flawed(flaws) if flaws.too_complex => is_over(layout, Limits { stances: 50_000, steps: 64 })
    :flawed(flaws) => are_flaws_of(layout, flaws)
  }
}

pub fn judge(layout: Layout) -> Verdict {
  claim is_verdict_on(layout, result)

  found = analysis.analyze(layout, Limits {}) else return :flawed(Flaws { too_complex: true })
  if found.unreachable.is_empty() and found.trap is none {
    :sound(Sound { layout, sequences: found.sequences })
  } else {
    :flawed(Flaws { unreachable: found.unreachable, trap: found.trap })
  }
}
