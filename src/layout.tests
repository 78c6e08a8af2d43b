import bytes
import ./samples { layout_of }

test "a meaning reads back from its text" (meaning: Meaning) {
  expect Meaning.read(meaning.text()) == meaning
}

test "any one character is a meaning, and other text isn't" {
  expect Meaning.read(":") == :character(':') and Meaning.read("é") == :character('é')
  expect Meaning.read(each("", "ab", "hold", "hold:", "toggle:Num", "blocked:num")) is none
  expect Meaning.read(each("once", "once:", "once:Num", "once:num:a")) is none
}

test "a dual-role key has a layer and exactly one character, which may be a space or a colon" {
  character = each('a', ' ', ':', '⌫')
  expect Meaning.read("dual:num:{character}") == :dual(Box.of(("num", character)))

  for text in ["dual", "dual:", "dual:num", "dual:num:", "dual:num:ab", "dual::a", "dual:Num:a"] {
    expect Meaning.read(text) is none
  }
}

type OneValue = character(Char) | hold(LayerName)

// A member's daily room is counted in memory, so larger keys would leave them fewer edits.
test "a key takes no more memory than one name or character needs" {
  expect bytes.memory_size(List.filled(128, Meaning.character('a')))
    == bytes.memory_size(List.filled(128, OneValue.character('a')))
}

test "a layout is written with a text for each key" {
  layout = layout_of("a", ["base a hold:num #", "num 1 _ toggle:num"])
  text = `{"layers":[{"name":"base","keys":["a","hold:num","blocked"]},`
    + `{"name":"num","keys":["1","transparent","toggle:num"]}],"required":"a"}`
  expect json.encode(layout) == text
  expect json.decode<Layout>(text) == layout
}

fn problem_with(layers: Str, required: Str = "") -> Text {
  _ = json.decode<Layout>("\{\"layers\":[{layers}],\"required\":\"{required}\"}") catch e {
    return "{e}"
  }

  "none"
}

fn layer_json(name: Str, keys: [Str]) -> Text {
  json.object().put("name", name).put("keys", keys.map(key => "{key}")).finish()
}

test "a malformed layout is refused, with the reason" {
  base = layer_json("base", ["a"])
  expect problem_with(base) == "none"
  expect problem_with("").contains("1 to 16 layers")
  expect problem_with(layer_json("base", [])).contains("1 to 128 keys")
  expect problem_with(layer_json("Base", ["a"])).contains("lower-case")
  expect problem_with("{base},{layer_json("num", ["1", "2"])}").contains("same number of keys")
  expect problem_with("{base},{base}").contains("different name")
  expect problem_with(base, required: "aba").contains("each only once")

  target = each("num", "base")
  switch = each("hold:{target}", "toggle:{target}", "dual:{target}:a", "once:{target}")
  expect problem_with(layer_json("base", [switch])).contains("switch only to its own layers")
}

test "a layout has at most 128 keys and 16 layers" {
  expect problem_with(layer_json("base", List.filled(128, "a"[..]))) == "none"
  expect problem_with(layer_json("base", List.filled(129, "a"[..]))).contains("1 to 128 keys")

  layers = List.filled_by(17, i => layer_json("layer-{i}", ["a"]))
  expect problem_with(layers[..16].join(",")) == "none"
  expect problem_with(layers.join(",")).contains("1 to 16 layers")
}
