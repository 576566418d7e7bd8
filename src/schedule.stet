// When to look at each of the art folder's images.
pub type Schedule {
  tracked: Set<Text>,  // Every name that has been heard of, until it's found to be removed.
  due: Map<Text, MonotonicTime> = Map(),  // The next look at each image that may have changed.
  missed_once: Set<Text> = Set(),  // Those that a look found missing, and that get one more.
}

pub fn Schedule.new(names: [Text]) -> Schedule { Schedule { tracked: Set.of(names) } }

pub fn Schedule.is_empty(self) -> Bool { @due.is_empty() }

pub fn Schedule.is_due(self, name: Str) -> Bool { @due.has(name) }

pub fn Schedule.next_time(self) -> MonotonicTime? { @due.values().min() }

pub fn Schedule.due_by(self, now: MonotonicTime) -> List<Text> {
  @due.filter_map((name, time) => if time <= now { copy name } else { none })
}

// The images that are due at any time, apart from those that are only being given time to come
// back.
pub fn Schedule.changed(self) -> List<Text> {
  @due.keys().filter(name => not @missed_once.has(name))
}

pub fn Schedule.tracked_below(self, prefix: Str) -> List<Text> {
  @tracked.filter(name => name.starts_with(prefix)).keys()
}

// Makes the image due at that time, unless it's due sooner.
pub fn Schedule.look_by(edit self, name: Str, time: MonotonicTime) {
  @tracked.add(name)
  _ = @missed_once.swap_remove(name)
  @due[name] = min(time, @due.get(name) else time)
}

// Unlike `look_by`, this can put a look off, and gives a missing file no more time to come back.
pub fn Schedule.set_time(edit self, name: Str, time: MonotonicTime) { @due[name] = time }

pub fn Schedule.begin_look(edit self, name: Str) { _ = @due.swap_remove(name) }

// Gives a missing file until then to come back. Returns false if it has already had its chance.
pub fn Schedule.give_grace(edit self, name: Str, until: MonotonicTime) -> Bool {
  if not @missed_once.add(name) { return false }
  @due[name] = until
  true
}

pub fn Schedule.forget(edit self, name: Str) {
  _ = @missed_once.swap_remove(name)
  _ = @tracked.swap_remove(name)
}
