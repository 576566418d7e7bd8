import ./geometry { Length }
import ./layout { Changes }

fn line(width: Length) -> Extent { Extent { width, height: 1 } }

fn showing(width: Length) -> Layout {
  Layout.blank(0, 8, 0).next(Changes { saved: Map.of_pairs([("shown", line(width))]) }, 0).layout
}

const waiting: List<(Text, Extent)> = [("a", line(1)), ("b", line(2)), ("c", line(3))]

// The images that one search tries, when none of them fits, and those that it leaves untried.
fn Trials.search_in_vain(
  edit self,
  layout: Layout,
  hopefuls: [(Text, Extent)] = waiting,
) -> (Text, Set<Text>) {
  var names = ""
  search = @search(layout, Map(), hopefuls, [], (name, _) => {
    names.add(name)
    false
  })

  (names, search.untried)
}

fn Trials.tried(edit self, layout: Layout, hopefuls: [(Text, Extent)] = waiting) -> Text {
  @search_in_vain(layout, hopefuls).0
}

test "a search that runs out of time is taken up by the next, until all are tried" {
  var trials = Trials(0s)
  expect trials.search_in_vain(showing(1)) == ("c", Set.of(["a", "b"]))
  expect trials.tried(showing(1)) == "b"
  expect trials.search_in_vain(showing(1)) == ("a", Set())
  expect trials.tried(showing(1)) == ""
}

test "a size is tried once, and again only when the sizes on the sheet change" {
  var trials = Trials(1s)
  expect trials.tried(showing(1), waiting + [("d", line(1))]) == "dcb"
  repainted = showing(1).next(Changes { saved: Map.of_pairs([("shown", line(1))]) }, 1).layout
  expect trials.tried(repainted) == ""
  expect trials.tried(showing(2)) == "acb"
}

test "every image is tried while the sheet keeps changing, and a new save goes first" {
  var trials = Trials(0s)
  expect [trials.tried(showing(1)), trials.tried(showing(2)), trials.tried(showing(3))]
    == ["c", "b", "a"]
  expect trials.tried(showing(4)) == "c"
  expect trials.tried(showing(5), waiting + [("d", line(4))]) == "d"
}

test "images whose cells have the same size are tried once" {
  var trials = Trials(1s)
  expect trials.tried(Layout.blank(0, 8, 2)) == "cb"
}
