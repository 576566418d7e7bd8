// The saves and removals that aren't in a map yet. Only this module gives a save its turn in the
// queue, or takes it away: see `Backlog.update_turns`.
import ./geometry { Extent }
import ./layout { Changes, Layout, MapNumber, NewNames, Step }
import ./plan { Decision, Plan }
import ./queue { Queue }
import ./trials { Trials }

pub type Backlog {
  // The most recently saved come last. Their pixels aren't kept, since any amount of art may be
  // waiting.
  pub readonly changes: Changes = Changes {},
  // Whether planning again could give another answer, as it can while images are still being tried.
  // On a full sheet it's costly.
  pub readonly has_news: Bool = true,
  // The last thing that was logged about each image that isn't showing, so that it's said once.
  notices: Map<Text, Text> = Map(),
  queue: Queue = Queue(),
  trials: Trials,
}

// Each plan spends about that long trying images on a fresh sheet.
pub fn Backlog.new(trial_time: Duration) -> Backlog { Backlog { trials: Trials(trial_time) } }

pub fn Backlog.add_save(edit self, name: Str, extent: Extent) {
  @changes.saved[name] = extent
  @has_news = true
}

pub fn Backlog.add_removal(edit self, name: Str) {
  @changes.removed.add(name)
  @has_news = true
}

// Drops the image's change, and what's been said about it.
pub fn Backlog.forget(edit self, name: Str) {
  @forget_save(name)
  _ = @changes.removed.swap_remove(name)
  _ = @notices.swap_remove(name)
  @has_news = true
}

pub fn Backlog.note_unusable(edit self, name: Str, reason: LogLine) {
  @forget_save(name)
  @notify(name, reason)
}

fn Backlog.forget_save(edit self, name: Str) {
  if not @changes.saved.has(name) { return }
  @changes.saved.retain((other, _) => other != name)
  @has_news = true
}

// Drops the changes under these names, which will be found again.
pub fn Backlog.set_aside(edit self, names: Set<Text>) {
  if names.is_empty() { return }
  @set_aside_saves(name => names.has(name))
  @changes.removed.retain(name => not names.has(name))
  @has_news = true
}

pub fn Backlog.set_aside_saves(edit self, will_be_found_again: fn(Str) -> Bool) {
  count = @changes.saved.size
  @changes.saved.retain((name, _) => not will_be_found_again(name))
  if @changes.saved.size < count { @has_news = true }
}

pub fn Backlog.note_acknowledgment(edit self) { @has_news = true }

// Decides what to do next, and says why each image waits. `is_due` tells whether there's a finding
// about an image to come. A step's changes stay here until it's passed to `note_published`.
pub fn Backlog.next_plan(
  edit self,
  layout: Layout,
  acknowledged: MapNumber,
  is_due: fn(Str) -> Bool,
) -> Plan {
  claim if result is :publish(step) { layout.allows(step, acknowledged) }

  decision = plan.decide(layout, @changes, acknowledged, edit @queue, edit @trials)
  @update_turns(decision, is_due)
  if decision.plan is :wait(delays) {
    for name, delay in delays {
      if delay is not :untried { @notify(name, delay.message) }
    }

    @has_news = delays.any((_, delay) => delay is :untried)
  }

  decision.plan
}

// The step that gives images these names, with the removals, and the saves that have room and whose
// pixels are at hand. Returns none if there's no name to give.
pub fn Backlog.renaming_step(
  edit self,
  layout: Layout,
  new_names: NewNames,
  acknowledged: MapNumber,
  is_at_hand: fn(Str) -> Bool,
) -> Step? {
  claim if result is some(step) { layout.allows(step, acknowledged) }

  if new_names.is_empty() { return none }
  var grant = @queue.share_out(layout, @changes, acknowledged)
  grant.changes.saved.retain((name, _) => is_at_hand(name))
  step: Step = layout.next_renamed(new_names, grant.changes, acknowledged, grant.cells)
    else panic("no image is renamed over another")
  step
}

// A save gets its turn when a plan first makes it wait, and gives it up when a map shows it. It
// loses the turn sooner in just three ways:
// - A fresh sheet was tried for it in vain. If it still has to wait, it goes to the back.
// - It's told that there's no room.
// - It's no longer among the changes when a plan is to wait, and isn't being saved again either.
fn Backlog.update_turns(edit self, decision: Decision, is_due: fn(Str) -> Bool) {
  @queue.retain(name => not decision.refused.has(name))
  :wait(delays) = decision.plan else return
  @queue.join(delays.keys())
  @queue.retain(name => delays.get(name) != :no_room and (delays.has(name) or is_due(name)))
}

pub fn Backlog.note_published(edit self, step: Step) {
  @queue.retain(name => not step.placed.has(name))
  @changes.saved.retain((name, _) => not step.placed.has(name))
  @notices.retain((name, _) => not step.placed.has(name))
  @changes.removed.clear()
}

fn Backlog.notify(edit self, name: Str, reason: LogLine) {
  if @notices.get(name) == "{reason}" { return }
  @notices[name] = "{reason}"
  Log.line("not updating {name}: {reason}")
}
