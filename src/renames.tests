import ./cells { Margin }
import ./geometry { Extent }

fn saving(names: Str) -> Changes {
  Changes {
    saved: Map.of(names.words().list(), name => (Text(name), Extent { width: 1, height: 1 })),
  }
}

fn shown(margin: Margin = 0) -> Frozen<Layout> {
  Frozen.of(Layout.blank(0, 8, margin).next(saving("a b c"), 0).layout)
}

// Follows a move such as "a>x b>y".
fn Renames.hear(edit self, move: Str, delay: Duration = 2s) {
  pairs = move.words().map(pair => {
    (from, some(to)) = pair.cut('>') else panic("a pair has two names")
    (Text(from), Text(to))
  })

  _ = @follow(News { move: pairs }, Clock.monotonic() + delay)
}

fn Renames.ready_in(edit self, time: Duration, changes: Changes = Changes {}) -> Text {
  _ = @follow(News { saved: changes.saved.keys() }, Clock.monotonic())
  batch = @propose(changes, Clock.monotonic() + time)
  pairs = batch.new_names.map((from, to) => "{from}>{to}").sorted().join(" ")
  expect @settle(batch, none) is :stands
  pairs
}

fn outcome(moves: Str, margin: Margin = 0) -> Text {
  var renames = Renames(shown(margin))
  for move in moves.words() { renames.hear(move) }
  renames.ready_in(2s)
}

test "the names in between are skipped" {
  expect outcome("a>x x>y") == "a>y"
  expect outcome("a>x x>a") == ""
  expect outcome("a>x b>a x>b") == "a>b b>a"
}

test "a file that isn't in the map has no place to keep, nor has one that's moved over an image" {
  expect outcome("x>y") == "" and outcome("a>b") == ""
  expect outcome("a>x b>x") == "a>x"
  expect outcome("a>x a>y") == "a>x"  // The second is another file.
}

test "the images of one move may take each other's names, unless the last is over one that stays" {
  (move, expected) = each(("a>b b>a", "a>b b>a"), ("a>b b>x", "a>b b>x"), ("a>b b>c", ""))
  var renames = Renames(shown())
  renames.hear(move)
  expect renames.ready_in(2s) == expected
}

test "an image that becomes a tile keeps its place only if there's no margin" {
  expect outcome("a>a.tile.pgm") == "a>a.tile.pgm"
  expect outcome("a>a.tile.pgm", 1) == ""
}

test "an image's slot goes by its new name at once" {
  var renames = Renames(shown())
  renames.hear("a>x")
  expect renames.slot_of("x") == shown().images["a"] and renames.slot_of("a") is none
  expect renames.slot_of("b") == shown().images["b"]
}

test "a rename waits for its own deadline, or for a save under either of its names" {
  var renames = Renames(shown())
  renames.hear("a>x")
  renames.hear("b>y", 3s)
  expect renames.ready_in(1s, saving("c")) == ""
  expect renames.ready_in(2s) == "a>x"
  removal = Changes { removed: Set.of(["y"]) }
  batch = renames.propose(removal, Clock.monotonic())
  expect batch.unsettled == removal.removed
  expect renames.settle(batch, none) is :stands
  expect renames.ready_in(2s, saving(each("b", "y"))) == "b>y"
  expect renames.next_deadline() is none and not renames.involves("y")
}

test "a save under a new name brings along its moves, and one under an old name just what it needs" {
  var renames = Renames(shown())
  renames.hear("a>x b>y")
  renames.hear("y>z")
  renames.hear("c>b")
  (saved, first, rest) = each(
    ("z", "a>x b>z c>b", ""),
    ("x", "a>x b>y c>b", "y>z"),
    ("c", "b>y c>b", "a>x y>z"),
    ("a", "a>x", "b>z c>b"),
  )
  expect renames.ready_in(0s, saving(saved)) == first and renames.ready_in(2s) == rest
}

test "no other rename's deadline cuts an old name's time short" {
  var renames = Renames(shown())
  renames.hear("a>x b>y")
  (later, first, rest) = each(("x>z", "a>x b>y", "x>z"), ("c>a", "b>y", "a>x c>a"))
  renames.hear(later, 3s)
  expect renames.ready_in(2s) == first and renames.next_deadline() == Clock.monotonic() + 3s
  expect renames.ready_in(3s) == rest
}

test "a quick run of renames is ready at the last one's deadline" {
  var renames = Renames(shown())
  renames.hear("a>x")
  renames.hear("x>y", 2050ms)
  expect renames.ready_in(2s) == "" and renames.ready_in(2050ms) == "a>y"
}
