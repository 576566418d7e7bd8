import ./backlog { Backlog }
import ./cells { Margin }
import ./geometry { Coordinate, Length, Rect }
import ./layout { Held, saving }

fn packed(side: Length, images: [(Str, Length, Length)], margin: Margin = 0) -> Layout {
  Layout.blank(0, side, margin).next(saving(images), 0).layout
}

// Adds these changes to those that are waiting, and plans for them all.
fn Backlog.plan_for(edit self, layout: Layout, changes: Changes, acknowledged: MapNumber) -> Plan {
  for name, extent in changes.saved { @add_save(name, extent) }
  for name in changes.removed { @add_removal(name) }
  @next_plan(layout, acknowledged, _ => false)
}

// Decides with time for just one try at a time, until no image is left to try.
fn settle(layout: Layout, changes: Changes, acknowledged: MapNumber) -> Plan {
  var backlog = Backlog(0s)
  for _ in 0..=changes.saved.size {
    plan = backlog.plan_for(layout, changes, acknowledged)
    if plan is not :wait(delays) or not delays.any((_, delay) => delay is :untried) { return plan }
  }

  panic("the tries never end")
}

fn describe(plan: Plan) -> Text {
  match plan {
    :publish(step) => "sheet {step.layout.first_map}: {step.placed.keys().sorted().join(" ")}"
    :wait(delays) => delays.map((name, delay) => "{name} {delay.name}").join(", ")
  }
}

test "an empty folder gets a first map, and then no more" {
  expect describe(settle(Layout.blank(0, 4, 0), Changes {}, 0)) == "sheet 1: "
  expect settle(packed(4, []), Changes {}, 1) == :wait(Map())
}

test "space that's only held is waited for" {
  changes = saving([("a", 2, 4)])
  layout = packed(4, [("a", 2, 4)]).next(changes, 1).layout
  expect describe(settle(layout, changes, 1)) == "a game_is_behind"
  expect describe(settle(layout, changes, 2)) == "sheet 1: a"
}

test "a map that only removes an image keeps the space that was already held" {
  second = packed(4, [("a", 2, 4), ("b", 1, 1)]).next(saving([("a", 1, 1)]), 1).layout
  :publish(third) = settle(second, Changes { removed: Set.of(["b"]) }, 1) else panic("no map")
  expect describe(settle(third.layout, saving([("c", 2, 4)]), 1)) == "c game_is_behind"
  expect describe(settle(third.layout, saving([("c", 2, 4)]), 2)) == "sheet 1: c"
}

test "a fresh sheet waits until the game is on the current one" {
  layout = packed(4, [("a", 4, 4)])
  expect describe(settle(layout, saving([("a", 4, 4)]), 0)) == "a game_is_behind"
  expect describe(settle(layout, saving([("a", 4, 4)]), 1)) == "sheet 2: a"
}

test "an image that can never fit holds up no other" {
  layout = packed(4, [("a", 4, 1), ("b", 2, 2)])
  expect describe(settle(layout, saving([("a", 4, 2), ("pole", 1, 4), ("huge", 4, 4)]), 1))
    == "sheet 2: a"

  full = packed(4, [("a", 4, 2), ("b", 2, 2), ("c", 2, 1)])
  expect describe(settle(full, saving([("pole", 1, 3), ("b", 2, 2)]), 1)) == "sheet 2: b"
  expect describe(settle(full, saving([("pole", 1, 3)]), 1)) == "pole no_room"
}

test "an image is updated even in an arrangement that packing wouldn't find" {
  pinwheel: Map<Text, Rect> = Map.of_pairs([
    ("top", Rect { x: 0, y: 0, width: 3, height: 2 }),
    ("right", Rect { x: 3, y: 0, width: 2, height: 3 }),
    ("bottom", Rect { x: 2, y: 3, width: 3, height: 2 }),
    ("left", Rect { x: 0, y: 2, width: 2, height: 3 }),
  ])
  layout = Layout.restore(1, 1, 5, 0, pinwheel, []) else panic("the pinwheel is valid")
  expect layout.repacked(5, 0, Map()) is none
  expect settle(layout, saving([("top", 3, 2)]), 1) is :publish(step)
    and Map.of_pairs(step.layout.images.map((name, slot) => (copy name, slot.image))) == pinwheel
    and step.layout.first_map == 2
}

// The same arrangement, of cells that are 60 by 40 or 40 by 60.
fn pinwheel_with_margin() -> Layout {
  images: Map<Text, Rect> = Map.of_pairs([
    ("top", Rect { x: 2, y: 2, width: 55, height: 35 }),
    ("right", Rect { x: 62, y: 2, width: 35, height: 55 }),
    ("bottom", Rect { x: 42, y: 62, width: 55, height: 35 }),
    ("left", Rect { x: 2, y: 42, width: 35, height: 55 }),
  ])
  Layout.restore(1, 1, 100, 2, images, []) else panic("the pinwheel is valid")
}

test "an image that grows inside its cell is taken, even where packing would fail" {
  layout = pinwheel_with_margin()
  expect layout.repacked(100, 2, Map()) is none
  expect describe(settle(layout, saving([("top", 56, 36)]), 1)) == "sheet 2: top"
  expect describe(settle(layout, saving([("top", 57, 36)]), 1)) == "top no_room"
}

test "a smaller margin has room, even where packing would fail" {
  layout = pinwheel_with_margin()
  margin = each<Margin>(0, 1)
  expect layout.repacked(100, margin, Map()) is none
  expect layout.copied(100, margin, Map()) is some(step)
    and step.layout.images["right"].image
      == Rect { x: 60 + margin, y: margin, width: 35, height: 55 }
  expect layout.copied(200, 4, Map()) is none
}

test "an image that a fresh sheet takes alone isn't kept off it by one that has shrunk" {
  layout = packed(5, [("a", 2, 4), ("b", 3, 3), ("c", 2, 1)])
  expect layout.repacked(5, 0, saving([("a", 1, 4), ("new", 3, 2)]).saved) is none
  step = taking_one(layout, saving([("a", 1, 4)]).saved, "new", Extent { width: 3, height: 2 })
  expect step?.placed.keys() == ["new"]
}

// A sheet of 8 by 8 whose rectangles are held for map 1.
fn holding(images: [(Text, Rect)], held: [Rect]) -> Layout {
  Layout.restore(2, 1, 8, 0, Map.of_pairs(images), held.map(rect => Held { rect, last_map: 1 }))
    else panic("the layout is valid")
}

fn band(y: Coordinate, height: Length) -> Rect { Rect { x: 0, y, width: 8, height } }

// The plan for all the saves, when the first of them has already had to wait.
fn plan_behind_first(
  layout: Layout,
  images: [(Str, Length, Length)],
  acknowledged: MapNumber,
) -> Text {
  var backlog = Backlog(1s)
  expect backlog.plan_for(layout, saving(images[..1]), 0) is :wait(_)
  describe(backlog.plan_for(layout, saving(images), acknowledged))
}

test "a later save waits only if an earlier one can't do as well elsewhere" {
  (height, expected) =
    each<(Length, Str)>((4, "sheet 1: a"), (5, "z game_is_behind, a game_is_behind"))
  layout = holding([], [band(0, 3), band(4, 4)])
  expect plan_behind_first(layout, [("z", 8, height), ("a", 1, 1)], 1) == expected
}

test "a promised cell makes way on a sheet whose edge is off the grid" {
  held = Held { rect: Rect { x: 0, y: 6, width: 14, height: 8 }, last_map: 1 }
  layout = Layout.restore(2, 1, 15, 2, Map(), [held]) else panic("the layout is valid")
  expect plan_behind_first(layout, [("z", 10, 4), ("a", 1, 1)], 1) == "sheet 1: a"
}

test "a fresh sheet for a later save takes an earlier one along, or else waits behind it" {
  (height, expected) = each<(Length, Str)>(
    (5, "sheet 3: a z"),
    (6, "z game_is_behind, a game_is_behind, huge game_is_behind"),
  )
  layout = holding([("bar", band(3, 1))], [band(0, 3), band(4, 4)])
  expect plan_behind_first(layout, [("z", 8, 2), ("a", 8, height), ("huge", 8, 8)], 1) == expected
}

test "of two saves that each need a fresh sheet to themselves, the one that has waited gets it" {
  layout = holding([("bar", band(3, 1))], [])
  expect plan_behind_first(layout, [("z", 8, 5), ("a", 8, 6)], 2) == "sheet 3: z"
}

type Name = a | b | c | d | e | f
type Small = Int where 1 <= it <= 6

test "with a game that keeps up, planning ends, and only an image that grew can be left out" (
  batches: List<List<(Name, Small, Small)>>,
) {
  (side, margin) = each<(Length, Margin)>((8, 0), (13, 1), (21, 2))
  var layout = packed(side, [], margin), changes = Changes {}
  for batch in batches {
    for (image, width, height) in batch { changes.saved[image.name] = Extent { width, height } }
    while settle(layout, changes, layout.number) is :publish(step) {
      expect not step.placed.is_empty()
      changes.saved.retain((name, _) => not step.placed.has(name))
      layout = step.layout
    }

    for name, extent in changes.saved {
      expect not layout.has_place_for(name, extent)
      expect layout.repacked(side, margin, Map.of_pairs([(copy name, extent)])) is none
    }
  }
}

// A crowd of waiting images, each of which is thin enough for its area not to rule it out.
type Crowd = Int where 0 <= it <= 20
type Long = Int where 9 <= it <= 16

test "an image is told that there's no room only if there'd be none for it alone" (
  bar_width: Small,
  wanted: [(Long, Long); 2],
  crowds: [(Crowd, Long); 2],
) {
  // The bar is away from the edge, so that gaps are narrower than the room that there is.
  var layout = packed(16, [("bar", bar_width, 16)]).next(saving([("bar", bar_width, 16)]), 1).layout
  var changes = Changes {}, backlog = Backlog(0s)
  for round, (width, height) in wanted {
    changes.saved["wanted {round}"] = Extent { width, height }
    (crowd, length) = crowds[round]
    for index in 0..crowd {
      changes.saved["{round} {index}"] = Extent { width: length, height: 1 + index % 8 }
    }
  }

  loop {
    match backlog.plan_for(layout, changes, layout.number) {
      :publish(step) => {
        backlog.note_published(step)
        changes.saved.retain((name, _) => not step.placed.has(name))
        layout = step.layout
      }
      :wait(delays) if delays.any((_, delay) => delay is :untried) => {}
      :wait(delays) => {
        for name, extent in changes.saved {
          alone = Changes { saved: Map.of_pairs([(copy name, extent)]) }
          expect delays[name] is :no_room and settle(layout, alone, layout.number) is :wait(_)
        }

        return
      }
    }
  }
}
