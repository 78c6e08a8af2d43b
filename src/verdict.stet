// Decides whether a layout may be accepted.
import json { Json }
import ./analysis { Sequence }
import ./graph { Limits }
import ./layout { Layout }
import ./typing { Step }

// A layout that types every required character and has no trap. Only `judge` makes one.
pub type Sound { pub readonly layout: Layout, pub readonly sequences: List<Sequence> }

// If the layout is `too_complex` to explore, nothing else is known about it.
pub data Flaws { unreachable: List<Char> = [], trap: List<Step>? = none, too_complex: Bool = false }
pub Flaws is Json { writes_null = true }

pub type Verdict = sound(Sound) | flawed(Flaws)

pub fn judge(layout: Layout) -> Verdict {
  found = analysis.analyze(layout, Limits {}) else return :flawed(Flaws { too_complex: true })
  if found.unreachable.is_empty() and found.trap is none {
    :sound(Sound { layout, sequences: found.sequences })
  } else {
    :flawed(Flaws { unreachable: found.unreachable, trap: found.trap })
  }
}
