// A plain model of the versions and edits, written from README.md and NOTES.md. It calls none of
// the code that it checks.
import ./changes { Change, Reorder, SetKey }
import ./keyboard_model
import ./layout { Layer, LayerName, Layout, Meaning, Place }
import ./merge { Conflict, KeyConflict, OrderConflict, Side }

data Board { order: List<LayerName>, keys: Map<Place, Meaning> }

fn board_of(layout: Layout) -> Board {
  var board = Board { order: [], keys: Map() }
  for layer in layout.layers {
    board.order.push(layer.name)
    for key, meaning in layer.keys { board.keys[Place { layer: layer.name, key }] = meaning }
  }

  board
}

fn Board.make(edit self, changes: [Change]) {
  for change in changes {
    match change {
      :set(set) => @keys[set.at] = set.meaning
      :swap(swap) =>
        (@keys[swap.first], @keys[swap.second]) = (@keys[swap.second], @keys[swap.first])
      :reorder(order) => @order = order.layers
    }
  }
}

fn Board.layout(self, required: Str) -> Layout {
  layers = @order.map(name => Layer {
    name,
    keys: List.filled_by(@keys.size / @order.size, key => @keys[Place { layer: name, key }]),
  })

  Layout { layers, required }
}

// What comes of an edit. `trap_size` is the number of steps to the nearest trap.
pub data Outcome {
  layout: Layout,
  conflicts: List<Conflict>,
  unreachable: List<Char>,
  trap_size: Int?,
}

pub fn Outcome.is_sound(self) -> Bool { @unreachable.is_empty() and @trap_size is none }

// `listed` has the conflicts that it was held with.
pub data Edit {
  id: Text,
  author: Text,
  based_on: Int,
  changes: List<Change>,
  status: Text,
  version: Int? = none,
  undoes: Text? = none,
  listed: List<Conflict> = [],
}

pub data Published { layout: Layout, author: Text }

// Every version has the same keys and layers.
pub data History { versions: List<Published>, edits: List<Edit> = [] }

pub fn History.current(self) -> Layout { @versions[@versions.size - 1].layout }

// Carries over to the current layout whatever the edit made different in its own.
pub fn History.outcome(self, sent: Edit, keep: Side? = none, repairs: [Change] = []) -> Outcome {
  (original, current) = (board_of(@versions[sent.based_on - 1].layout), board_of(@current()))
  var proposed = copy original, merged = copy current, conflicts = List<Conflict>()
  proposed.make(sent.changes)
  since = @versions[sent.based_on..].map(version => board_of(version.layout))

  if proposed.order != original.order {
    clashes = since.any(board => board.order != original.order) and current.order != proposed.order
    if clashes {
      conflicts.push(:order(OrderConflict { current: current.order, proposed: proposed.order }))
    }

    if not clashes or keep != :current { merged.order = proposed.order }
  }

  for at, meaning in proposed.keys {
    if meaning == original.keys[at] { continue }
    clashes =
      since.any(board => board.keys[at] != original.keys[at]) and current.keys[at] != meaning
    if clashes {
      conflicts.push(:key(KeyConflict { at, current: current.keys[at], proposed: meaning }))
    }

    if not clashes or keep != :current { merged.keys[at] = meaning }
  }

  merged.make(repairs)
  layout = merged.layout(@current().required)
  unreachable =
    layout.required.char_list().filter(it => keyboard_model.fewest_to_type(layout, it) is none)
  Outcome { layout, conflicts, unreachable, trap_size: keyboard_model.fewest_to_trap(layout) }
}

// Returns the changes that give back what a version changed.
pub fn History.taking_back(self, number: Int) -> List<Change> {
  (older, newer) = (board_of(@versions[number - 2].layout), board_of(@versions[number - 1].layout))
  var list = List<Change>()
  for at, meaning in older.keys {
    if newer.keys[at] != meaning { list.push(:set(SetKey { at, meaning })) }
  }

  if newer.order != older.order { list.push(:reorder(Reorder { layers: older.order })) }
  list
}

// Returns whatever a version after `seen` changed that this layout would overwrite, and with what.
pub fn History.overwritten(self, seen: Int, layout: Layout) -> List<Conflict> {
  (current, next) = (board_of(@current()), board_of(layout))
  var found = List<Conflict>()
  for number in seen..@versions.size {
    (older, newer) = (board_of(@versions[number - 1].layout), board_of(@versions[number].layout))
    if older.order != newer.order and next.order != current.order {
      found.push_unique(:order(OrderConflict { current: current.order, proposed: next.order }))
    }

    for at, meaning in newer.keys {
      if meaning != older.keys[at] and next.keys[at] != current.keys[at] {
        lost = KeyConflict { at, current: current.keys[at], proposed: next.keys[at] }
        found.push_unique(:key(lost))
      }
    }
  }

  found
}

// Returns the edit with its new status, or none if it would change nothing.
pub fn History.accept(edit self, sent: Edit, layout: Layout) -> Edit? {
  if layout == @current() { return none }
  @versions.push(Published { layout, author: sent.author })
  Edit { ..sent, status: "accepted", version: @versions.size }
}
