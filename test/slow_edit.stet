// Races an edit that's slow to review with many quick ones, on the built server. It mustn't have to
// wait until they've all been saved. A scenario test can't show that, since a review takes no time
// there.
import tasks
import ./built { Layer, Layout, Place, SetKey, put_layout, sign_in, start, stop, submit }

const quick_edits = 200

fn set_base_keys(count: Int, meaning: Str) -> List<SetKey> {
  List.filled_by(count, key => SetKey { at: Place { layer: "base", key }, meaning })
}

fn main() {
  server = start()
  (olga, ann) = (sign_in("/login", "olga"), sign_in("/join", "ann"))
  keys = List.filled_by<Text>(128, _ => "transparent")
  layers = ["base", "num"].map(name => Layer { name, keys })
  _ = put_layout(olga, 0, Layout { layers, required: "" })

  (against, _) = tasks.all(
    () => submit(olga, 1, set_base_keys(16, "hold:num")).at("hold").at("against").int(),
    () => {
      for i in 0..quick_edits { _ = submit(ann, 1 + i, set_base_keys(1, "{i % 2}")) }
    },
  )

  overtaken_by = against - 1
  if overtaken_by >= quick_edits / 2 { panic("{overtaken_by} edits overtook a slow one") }
  stop(server)
}
