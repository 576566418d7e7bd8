// Follows each image that's renamed in the art folder, until a map has its new name or the rename
// is called off. moves.stet works out for this module which files have moved.
import io
import unix
import ./cells { Fill, Slot }
import ./layout { Changes, Layout, NewNames, Step }
import ./moves { Move, Moves, News }

// A deadline waits this long for others, so that a quick run of renames makes one map.
const gather_time = 100ms

// One step of one image, which the map calls `image`. Until the deadline, `from` may get a new
// file, and then `to` was a backup.
data Rename { image: Text, from: Text, to: Text, move_number: Int, deadline: MonotonicTime }

// The renames that the next map can show. A batch goes back to `Renames.settle`.
pub unique type Batch {
  positions: Set<Int> = Set(),
  pub readonly new_names: NewNames = Map(),
  // The names that these images have left, and that no other has taken.
  given_up: List<Text> = [],
  // The changed names that the map has to leave alone, since a later rename involves them.
  pub readonly unsettled: Set<Text> = Set(),
} must finish

pub type Verdict =
  | stands
  | called_off(names: Set<Text>)  // These have to be looked at again, and the rest proposed again.

pub type Renames {
  shown: Frozen<Layout>,  // The latest map.
  moves: Moves,
  pending: List<Rename> = [],  // In the order that they were made. The next three index these.
  new_names: NewNames = Map(),
  old_names: Map<Text, Text> = Map(),  // Each image's name in the map, by its latest name.
  last_from: Map<Text, Int> = Map(),   // The position of the latest rename away from each name.
  // Their names that have been saved under. Any other's change came along with its file.
  saved: Set<Text> = Set(),
  postponed: Set<Text> = Set(),  // The names to look at once no rename involves them.
  move_count: Int = 0,
  expired: MonotonicTime? = none,  // The latest deadline that has been reached.
}

pub fn Renames.new(shown: Frozen<Layout>) -> Renames {
  Renames { shown, moves: Moves(shown.images.keys()) }
}

pub fn Renames.follow_map(edit self, shown: Frozen<Layout>) { @shown = shown }

// Whether an image is about to give up this name, or to take it.
pub fn Renames.involves(self, name: Str) -> Bool { @last_from.has(name) or @old_names.has(name) }

// Whether an image has left this name, and no other has taken it.
fn Renames.is_given_up(self, name: Str) -> Bool {
  @last_from.has(name) and not @old_names.has(name)
}

// The name to look up in the map, for the image whose file now has this one.
pub fn Renames.name_in_map(self, name: Str) -> Str? {
  if @old_names.get(name) is some(old_name) { return old_name }
  if @new_names.has(name) { none } else { name }
}

// Where the map shows that image.
pub fn Renames.slot_of(self, name: Str) -> Slot? { @shown.images.get(try @name_in_map(name)) }

pub fn Renames.next_deadline(self) -> MonotonicTime? {
  times = @pending.map(rename => rename.deadline).filter(time => not @has_reached(time))
  first = try times.min()
  times.filter(time => time <= first + gather_time).max()
}

fn Renames.has_reached(self, deadline: MonotonicTime) -> Bool {
  @expired is some(time) and deadline <= time
}

// Takes a change to an image or a folder, and returns the names that files have moved to.
// `grace` is how long a name that has lost its file has to get another.
pub fn Renames.follow_report(
  edit self,
  path: Str,
  change: unix.Change,
  grace: Duration,
) -> List<Text> {
  news = @moves.note(path, change)
  shown = news.move.filter_map(((_, to)) => if @slot_of(to) is none { none } else { copy to })
  @moves.move_fingerprints(news.move, Set.of(shown))
  @follow(news, Clock.monotonic() + grace)
}

// The same for any moves to these names that weren't reported.
pub fn Renames.follow_unreported(
  edit self,
  folder: io.Folder,
  names: [Text],
  grace: Duration,
) -> List<Text> {
  news = @moves.look_at(folder, names)
  @follow(news, Clock.monotonic() + grace)
}

pub fn Renames.note_lost_reports(edit self) { @moves.note_lost_reports() }

// Call this when no more reports are expected for now.
pub fn Renames.note_quiet(edit self) { @moves.forget_departures() }

// Takes a file that hasn't come back. Returns false if that's postponed, since the map has to give
// an image its new name before it can remove it.
pub fn Renames.accept_removal(edit self, name: Str) -> Bool {
  if @old_names.has(name) {
    @postponed.add(name)
    return false
  }

  @moves.forget(name)
  true
}

// Returns the postponed names whose renames are over.
pub fn Renames.release_postponed(edit self) -> List<Text> {
  names = @postponed.keys()
  @postponed = @postponed.filter(name => @involves(name))
  names.filter(name => not @postponed.has(name))
}

fn Renames.follow(edit self, take news: News, deadline: MonotonicTime) -> List<Text> {
  // An old name's new file may be backed up too, before any map has shown it.
  for name in news.left {
    if @is_given_up(name) { @pending[@last_from[name]].deadline = deadline }
  }

  if not news.move.is_empty() { @follow_move(news.move, deadline) }
  for name in news.saved {
    if @involves(name) { @saved.add(name) }
  }

  var arrivals = List<Text>()
  for (_, to) in take news.move { arrivals.push(to) }
  arrivals
}

// Records the images that can keep their places.
fn Renames.follow_move(edit self, move: Move, deadline: MonotonicTime) {
  sources = @sources_that_keep_place(move)
  for (from, to) in move {
    if sources.has(to) or @is_given_up(from) {
      _ = @saved.swap_remove(to)
    } else if @involves(to) {
      @saved.add(to)
    }
  }

  @move_count += 1
  @add(sources.map((to, from) => {
    Rename { image: @old_names.get(from) else from, from, to, move_number: @move_count, deadline }
  }))
}

fn Renames.add(edit self, take renames: List<Rename>) {
  for rename in take renames {
    // Another image of the same move may already have taken the name.
    if @old_names.get(rename.from) == rename.image { _ = @old_names.swap_remove(rename.from) }
    @old_names[rename.to] = rename.image
    @new_names[rename.image] = rename.to
    @last_from[rename.from] = @pending.size
    @pending.push(rename)
  }
}

// The names that those images had before the move, by the names that they have after it.
fn Renames.sources_that_keep_place(self, move: Move) -> Map<Text, Text> {
  // A margin that's filled in another way needs another cell, since the game is showing this one.
  able = move.filter(((from, to)) => {
    @slot_of(from) is not none and (@shown.margin == 0 or Fill.for_name(from) == Fill.for_name(to))
  })

  // A move over an image that stays is a save of that one, so the moved image stays too.
  var sources = Map.of(able, ((from, to)) => (copy to, copy from))
  leaving = Set.of(sources.values())
  for (_, to) in able {
    if leaving.has(to) or @slot_of(to) is none { continue }
    var taken = copy to
    while sources.swap_remove(taken) is some(from) { taken = from }
  }

  sources
}

pub fn Renames.propose(edit self, changes: Changes, now: MonotonicTime) -> Batch {
  while @next_deadline() is some(time) and time <= now { @expired = time }
  batch = @batch_of(@ready(changes), changes)
  @postponed.add_all(batch.unsettled)
  batch
}

// Decides whether the batch stands, given the step that would show it, if it needs one. If it
// stands, that step has to be the next map.
pub fn Renames.settle(edit self, take batch: Batch, step: Step?) -> Verdict {
  Batch { positions, new_names, given_up, unsettled } = take batch

  // An old name that has a file again stays in the game, since an editor may be saving it. Nor
  // does its save wait for a rename that's held up.
  ousted = given_up.filter(name => {
    @moves.has_file(name) and step is some(next) and not next.layout.images.has(name)
  })

  kept = ousted + unsettled.keys().filter(name => @is_given_up(name))
  if not kept.is_empty() { return :called_off(@call_off(kept)) }
  if not positions.is_empty() { @remove(positions, new_names) }
  :stands
}

// A rename is ready at its deadline, or once there's a save under its old name, unless it would
// take another name out of the map too soon. Only a save under a new name can do that.
fn Renames.ready(self, changes: Changes) -> Set<Int> {
  all = List.filled_by(@pending.size, at => at)
  due = all.filter(at => @is_due(at, changes))
  hurried = @hurried(changes)
  if due.is_empty() and hurried.is_empty() { return Set() }

  Ties { needs, needed_by, succeeded } = @ties()
  forced = reachable(hurried, needs)
  early = all.filter(at => not (@is_due(at, changes) or forced.has(at) or succeeded.has(at)))
  held_up = reachable(early, needed_by)
  reachable(hurried + due.filter(at => not held_up.has(at)), needs)
}

fn Renames.is_due(self, at: Int, changes: Changes) -> Bool {
  rename = @pending[at]
  @has_reached(rename.deadline) or (changes.saved.has(rename.from) and @is_given_up(rename.from))
}

// The renames that led to a name that has been saved, and the others of the same moves.
fn Renames.hurried(self, changes: Changes) -> List<Int> {
  var positions = List<Int>(), images = Set<Text>(), moves = Set<Int>()
  for at, rename in reverse @pending {
    if changes.saved.has(rename.to) and @saved.has(rename.to) {
      positions.push(at)

      // An image that's back under its own name has no new one.
      if rename.to != rename.image { images.add(rename.image) }
    }

    if images.has(rename.image) { moves.add(rename.move_number) }
  }

  for at, rename in @pending {
    if moves.has(rename.move_number) { positions.push(at) }
  }

  positions
}

// Which renames each one can't be shown without, and the other way around, by their positions.
data Ties {
  needs: List<List<Int>>,
  needed_by: List<List<Int>>,
  succeeded: Set<Int> = Set(),  // Those whose old name another rename then took.
}

fn Ties.add(edit self, rename: Int, needed: Int) {
  @needs[rename].push(needed)
  @needed_by[needed].push(rename)
}

fn Renames.ties(self) -> Ties {
  untied = List.filled(@pending.size, List<Int>())
  var ties = Ties { needs: untied, needed_by: untied }
  var latest = Map<Text, Int>(), vacant = Map<Text, Int>(), start = 0
  for move in @pending.chunks_by(rename => rename.move_number) {
    for offset, rename in move { vacant[rename.from] = start + offset }
    for offset, rename in move {
      at = start + offset
      if latest.get(rename.image) is some(previous) { ties.add(at, previous) }
      latest[rename.image] = at

      // A name has to be free before it's taken, and mustn't leave the map in between.
      freed_by = vacant.swap_remove(rename.to) else continue
      ties.add(at, freed_by)
      if @new_names.has(rename.to) { ties.add(freed_by, at) }
      ties.succeeded.add(freed_by)
    }

    start += move.size
  }

  ties
}

fn reachable(starts: [Int], edges: [List<Int>]) -> Set<Int> {
  var reached = Set<Int>(), queue = copy starts
  while queue.pop() is some(at) {
    if reached.add(at) { queue.extend(edges[at]) }
  }

  reached
}

fn Renames.batch_of(self, take positions: Set<Int>, changes: Changes) -> Batch {
  var batch = Batch { positions }
  for at, Rename { image, from, to, .. } in @pending {
    if batch.positions.has(at) {
      batch.new_names[image] = to
      if @last_from[from] == at and @is_given_up(from) { batch.given_up.push(from) }
    } else {
      if changes.has(from) { batch.unsettled.add(from) }
      if changes.has(to) { batch.unsettled.add(to) }
    }
  }

  batch.new_names.retain((old_name, new_name) => old_name != new_name)
  batch
}

// The images that gave up these names keep them, so their files count as saves under the names that
// they have now. If another image was to give up one of those, the same then goes for it. Returns
// all the names.
fn Renames.call_off(edit self, given_up: [Text]) -> Set<Text> {
  var names = Set<Text>(), queue = copy given_up
  var first_dropped = Map<Text, Int>()  // By image.
  while queue.pop() is some(name) {
    if not names.add(name) { continue }
    at = @last_from.get(name) else continue
    image = @pending[at].image
    first_dropped[image] = min(at, first_dropped.get(image) else at)
    queue.push(@new_names[image])
  }

  var dropped = Set<Int>()
  for at, rename in @pending {
    if first_dropped.get(rename.image) is some(first) and first <= at { dropped.add(at) }
  }

  @remove(dropped, Map())
  names
}

// The images of the other renames take any names that the map has given them.
fn Renames.remove(edit self, positions: Set<Int>, new_names: NewNames) {
  var rest = List<Rename>()
  for at, rename in replace(edit @pending, []) {
    if positions.has(at) { continue }
    rest.push(Rename { ..rename, image: new_names.get(rename.image) else rename.image })
  }

  @new_names.clear()
  @old_names.clear()
  @last_from.clear()
  @add(rest)
  @saved = @saved.filter(name => @involves(name))
}
