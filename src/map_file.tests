import ./geometry { Extent }
import ./layout { Changes }

fn second_map(side: Length = 8, margin: Margin = 0) -> Layout {
  changes = Changes { saved: Map.of_pairs([("a.ppm", Extent { width: 2, height: 3 })]) }
  Layout.blank(0, side, margin).next(changes, 0).layout.next(changes, 0).layout
}

test "a map is written as the README shows, and reads back" {
  text = encode(SavedMap { layout: second_map() })
  expect text.trim_end()
    == `{"map":2,"sheet":"sheet-1.pam","size":8,"offset":4096,`
      + `"images":{"a.ppm":{"x":2,"y":0,"width":2,"height":3}},"first_map":1,`
      + `"held":[{"rect":{"x":0,"y":0,"width":2,"height":3},"last_map":1}]}`
  expect decode(text) is some(read_back) and encode(read_back) == text
}

type Small = Int where 1 <= it <= 3

test "any names, held space and ignored acknowledgment read back" (
  names: [Text; 3],
  sizes: List<(Small, Small)>,
  ignored_ack: Text?,
) {
  var layout = each(second_map(), second_map(21, 2))
  for turn, (width, height) in sizes {
    changes = Changes { saved: Map.of_pairs([(copy names[turn % 3], Extent { width, height })]) }
    layout = layout.next(changes, layout.number - 2).layout
    saved = SavedMap { layout, ignored_ack }
    expect decode(encode(saved)) == saved
  }
}

test "a map that breaks a rule is refused" {
  text = encode(SavedMap { layout: second_map() })
  expect decode(text[..40]) is none
  expect decode(text.replace(`"x":2`, `"x":1`)) is none
  expect decode(text.replace(`"x":2`, `"x":7`)) is none
  expect decode(text.replace(`"first_map":1`, `"first_map":3`)) is none
  expect decode(text.replace(`"map":2`, `"map":72057594037927936`)) is none
  expect decode(text.replace(`"images":{`, `"images":{"b":{"x":3,"y":2,"width":1,"height":1},`))
    is none
}

test "a map with a margin gives each image's own rectangle, and holds whole cells" {
  expect encode(SavedMap { layout: second_map(16, 2) }).trim_end()
    == `{"map":2,"sheet":"sheet-1.pam","size":16,"margin":2,"offset":4096,`
      + `"images":{"a.ppm":{"x":8,"y":2,"width":2,"height":3}},"first_map":1,`
      + `"held":[{"rect":{"x":0,"y":0,"width":6,"height":8},"last_map":1}]}`
}

test "a map whose cells break a rule is refused" {
  (right, wrong) = each(
    (`"margin":2`, `"margin":3`),
    (`"x":8`, `"x":6`),
    (`"x":8`, `"x":9`),
    (`"x":8`, `"x":14`),
    (`"y":2`, `"y":0`),
    (`"width":2`, `"width":65536`),
    (`"width":6`, `"width":5`),
    (`"images":{`, `"images":{"b":{"x":12,"y":2,"width":1,"height":1},`),
  )
  expect decode(encode(SavedMap { layout: second_map(16, 2) }).replace(right, wrong)) is none
}
