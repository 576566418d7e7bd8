import ./layout { saving }

// A full sheet, and a backlog in which the saves of "a" and "new" have their turns.
fn waiting() -> (Layout, Backlog) {
  layout = Layout.blank(0, 4, 0).next(saving([("a", 4, 4)]), 0).layout
  var backlog = Backlog(1s)
  for name in ["a", "new"] { backlog.add_save(name, Extent { width: 4, height: 4 }) }
  expect backlog.next_plan(layout, 0, _ => false) is :wait(_)
  expect backlog.queue.has("a") and backlog.queue.has("new")
  (layout, backlog)
}

test "a save keeps its turn until its map is published, or it's told that there's no room" {
  var (layout, backlog) = waiting()
  :publish(step) = backlog.next_plan(layout, 1, _ => false) else panic("no map")
  expect backlog.queue.has("a")
  backlog.note_published(step)
  expect not backlog.queue.has("a") and backlog.queue.has("new")

  expect backlog.next_plan(step.layout, 2, _ => true) is :wait(delays) and delays["new"] is :no_room
  expect not backlog.queue.has("new")
}

test "a save that's dropped keeps its turn only if the image is being saved again" {
  var (layout, backlog) = waiting()
  is_due = each(false, true)
  backlog.forget("a")
  expect backlog.next_plan(layout, 0, _ => is_due) is :wait(_)
  expect backlog.queue.has("a") == is_due
}

test "a save that's tried in vain loses its turn, even if another's fresh sheet is found" {
  layout = Layout.blank(0, 4, 0).next(saving([("bar", 4, 3)]), 0).layout
  var backlog = Backlog(1s)
  backlog.add_save("pole", Extent { width: 1, height: 2 })
  backlog.add_save("bar", Extent { width: 4, height: 3 })
  expect backlog.next_plan(layout, 0, _ => false) is :wait(_) and backlog.queue.has("pole")
  expect backlog.next_plan(layout, 1, _ => false) is :publish(_) and not backlog.queue.has("pole")
}
