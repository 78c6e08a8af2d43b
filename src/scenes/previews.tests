// Previewing an edit.
import json
import server/scenarios { anonymous }
import ../changes { Change }
import ../samples { layout_of, set_key, swap_keys }
import ./helpers {
  current_layout, current_version, id_of, preview, put_layout, sign_up, submit, with_layout,
}

with scenarios

test "a preview shows the merge with the current version, and saves nothing" {
  with_layout(_ => {
    ann = sign_up("ann")
    _ = submit(ann, 1, [swap_keys("base.2", "base.3")])

    list: List<Change> = [swap_keys("num.0", "num.2")]
    flawed = preview(ann, 1, list)
    expect flawed.int_at("against") == 2 and flawed.json_at("flaws.unreachable") == `["1"]`
    expect flawed.json_at("sequences") == "null"

    repaired = preview(ann, 1, list, repairs: [set_key("nav.0", "1")])
    expect repaired.json_at("flaws") == "null" and repaired.int_at("sequences.size") == 4
    expect repaired.text_at("layout.layers.2.keys.0") == "1"

    expect current_version() == 2 and anonymous().get("/edits").int_at("edits.size") == 1
  })
}

test "the most swaps can be previewed with the most repairs" {
  with_layout(olga => {
    name = "x".repeat(32)
    _ = put_layout(olga, 1, layout_of("", ["{name} a b"]))
    list = List.filled(2_048, swap_keys("{name}.0", "{name}.1"))
    expect preview(olga, 2, list, repairs: list).status() == 200
  })
}

// Returns an object of 512 KiB, and the list that ends it, which has this change and then spaces.
fn largest_body(start: Str, change: Change) -> (Text, Text) {
  list = "[" + json.encode(change).pad_end(512 * 1_024 - start.size - 4) + "]"
  ("\{{start}{list}\}", list)
}

test "any edit and repairs that fit in their own requests can be previewed" {
  with_layout(olga => {
    (edit_body, sent) = largest_body(`"title":"x","based_on":1,"changes":`, set_key("nav.4", "x"))
    (accept_body, repairs) = largest_body(`"against":1,"repairs":`, set_key("nav.2", "toggle:nav"))
    expect olga.post("/edits", edit_body + " ").status() == 413
    id = id_of(olga.post("/edits", edit_body))

    shown =
      olga.post("/preview", `{"based_on":1,"changes":` + sent + `,"repairs":` + repairs + "\}")
    expect shown.status() == 200
    expect olga.post("/edits/{id}/accept", accept_body + " ").status() == 413
    expect olga.post("/edits/{id}/accept", accept_body).status() == 200
    expect shown.json_at("layout") == json.encode(current_layout())
  })
}
