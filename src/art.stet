// The artists' folder. It's watched with inotify, and an image is read once its save is complete.
import file_watch
import io
import system
import tasks
import unix
import ./cells { Margin }
import ./geometry { Extent, Length }
import ./layout { Changes, Layout, Step }
import ./links { FileId, Links }
import ./netpbm { Image }
import ./renames { Batch, Renames, Verdict }
import ./schedule { Schedule }

// How long a file has to be quiet after a write. This is longer than a tick of the kernel's file
// times, so a further write during the read changes the time.
const settle_time = 30ms

// Some editors save by removing or renaming the old file first, so a name stays in the map this
// long.
const removal_grace = 2s

// How often to look at a file that's open for writing. Its close may be reported a moment before
// the kernel stops counting the writer, or not at all if the writer used a name outside ART.
const open_retry = 250ms

const error_retry = 5s

// When only the watch can tell of an unfinished save, its reports are collected until it has been
// quiet for this long. The limit is for a flood that never pauses, and is ample for a full queue.
const quiet_time = 10ms
const full_collection_limit = 1s

// When the kernel has said that nobody is writing, the reports that are already there will do, and
// waiting for quiet would delay every save. This can't be 0, which would cancel the read before it
// took any.
const quick_collection_limit = 2ms

// After an overflow, how long such a save has to show itself by another write.
const overflow_doubt = 5s

pub type Finding =
  | saved(Image)
  | measured(Extent)  // A whole image too, whose pixels weren't kept.
  | removed
  | unusable(Problem)

// Why a file can't be shown as it is now.
pub type Problem =
  | still_open
  | too_large
  | cell_too_large
  | malformed(netpbm.Problem)
  | unreadable(system.FsError)

pub fn Problem.message(self) -> LogLine {
  match self {
    :still_open => "it's still being written"
    :too_large => "it's larger than the sheet"
    :cell_too_large => "it's larger than the sheet with its margin"
    :malformed(problem) => problem.message
    :unreadable(reason) => "{reason}"
  }
}

pub type Art {
  pub readonly folder: io.Folder,
  watch: file_watch.TreeWatch,
  side: Length,
  margin: Margin,
  reported: List<unix.Change> = [],
  schedule: Schedule,
  links: Links = Links(),
  renames: Renames,
  doubt_ends: MonotonicTime? = none,  // When the watch can be trusted again after an overflow.
  pub readonly has_warned: Bool,      // Whether this run has said that a half-saved image may show.
}

// Every image is due at once, as is each of those that an earlier run left `shown`.
pub fn Art.open(path: Path, shown: Frozen<Layout>, has_warned: Bool = false) -> Art {
  // The watch begins before the listing, so that no save can fall between the two.
  watch = file_watch.watch_tree(path, [])
  var art = Art {
    folder: io.Folder.open_to_read(path),
    watch,
    side: shown.side,
    margin: shown.margin,
    schedule: Schedule(shown.images.keys()),
    renames: Renames(shown),
    has_warned,
  }

  art.look_below("", Clock.monotonic())
  art
}

// Returns when something has happened in the folder, an image or a rename is due, or the task is
// canceled.
pub fn Art.wait(edit self) {
  times = [@schedule.next_time(), @renames.next_deadline()].filter_map(time => time)
  timeout = if times.min() is some(soonest) { soonest - Clock.monotonic() } else { forever }
  if timeout <= 0s { return }
  @reported.append(tasks.limit_waits(timeout, () => @watch.next()) else [])
}

// Looks at each image that's due.
pub fn Art.findings(edit self) -> Map<Text, Finding> {
  _ = @note_reported()
  if @schedule.is_empty() { @renames.note_quiet() }
  names = @schedule.due_by(Clock.monotonic())
  if not names.is_empty() { @follow_unreported_moves() }
  @look_at_each(names)
}

// Whether the image may have changed, in which case there's a finding about it to come.
pub fn Art.is_due(self, name: Str) -> Bool { @schedule.is_due(name) }

// Looks at these images now, except that one that's due is left until its time.
pub fn Art.look_again(edit self, names: [Text]) -> Map<Text, Finding> {
  @look_at_each(names.filter(name => not @is_due(name)))
}

// Whether an image is about to give up this name, or to take it.
pub fn Art.is_being_renamed(self, name: Str) -> Bool { @renames.involves(name) }

// The name to look up in the map, for the image whose file now has this one.
pub fn Art.name_in_map(self, name: Str) -> Str? { @renames.name_in_map(name) }

pub fn Art.propose_renames(edit self, changes: Changes) -> Batch {
  @renames.propose(changes, Clock.monotonic())
}

pub fn Art.settle_renames(edit self, take batch: Batch, step: Step?) -> Verdict {
  verdict = @renames.settle(batch, step)
  match verdict {
    :called_off(names) => @look_soon(names.keys())
    :stands => if step is none { @resume_postponed() }  // Otherwise that waits for the step's map.
  }

  verdict
}

// Call this after each map.
pub fn Art.follow_map(edit self, shown: Frozen<Layout>) {
  @renames.follow_map(shown)
  @resume_postponed()
}

fn Art.resume_postponed(edit self) {
  for name in @renames.release_postponed() {
    if not @is_due(name) { @schedule.set_time(name, Clock.monotonic() + settle_time) }
  }
}

// Where a finding came from, going by the reports that were noted before the look.
data Source { file: FileId?, slot: cells.Slot? }

// What's been written since then. The names are the reported ones, and a file may have others.
data Writes { names: List<Text>, files: Set<FileId> }

fn Art.look_at_each(edit self, names: [Text]) -> Map<Text, Finding> {
  var findings = @read_each(names)
  sources = Map.of(findings.keys(), name => {
    (copy name, Source { file: @links.file_of(name), slot: @renames.slot_of(name) })
  })

  writes = @hear_of_writes(findings)

  // A rename is called off if its old name has a file, unless that's known to be another image's.
  soon = Clock.monotonic() + settle_time
  if @renames.next_deadline() is some(time) and time <= soon { @follow_unreported_moves() }

  @drop_void(edit findings, sources, writes)
  findings
}

// This keeps one sheet's worth of pixels, and beyond that only those that may be showing already.
fn Art.read_each(edit self, names: [Text]) -> Map<Text, Finding> {
  var findings = Map<Text, Finding>(), budget = PixelBudget { left: @side * @side }
  for name in names {
    @schedule.begin_look(name)
    finding = @look_at(name) else continue
    findings[name] = budget.admit(finding, @renames.slot_of(name))
  }

  findings
}

type PixelBudget { left: Int }

// An image that has the size that it's `shown` in always keeps its pixels, since they're needed to
// tell whether it has changed.
fn PixelBudget.admit(edit self, take finding: Finding, shown: cells.Slot?) -> Finding {
  if finding is :saved(Image { extent, .. }) {
    if extent.area() > @left and shown?.image.extent() != extent { return :measured(extent) }
    @left -= extent.area()
  }

  finding
}

// Notes the latest reports. A write that began before the reads ended has been reported by now,
// unless an overflow hides it.
fn Art.hear_of_writes(edit self, findings: Map<Text, Finding>) -> Writes {
  unsure = findings.filter_map((name, finding) => {
    if finding is :saved(_) and @depends_on_watch(name) { copy name } else { none }
  })

  @collect_reports(if unsure.is_empty() { quick_collection_limit } else { full_collection_limit })
  var names = List<Text>()
  for change in @reported {
    if change.kind is :written { names.push(name_of(change)) }
    if change.kind is :events_lost { names.extend(unsure) }
  }

  Writes { names, files: @note_reported() }
}

// A finding is void if its file was written to, under any name. So it is if an image has left or
// taken its name, since there's no telling which file was read.
fn Art.drop_void(
  self,
  edit findings: Map<Text, Finding>,
  sources: Map<Text, Source>,
  writes: Writes,
) {
  for name in writes.names { _ = findings.swap_remove(name) }
  findings.retain((name, _) => {
    Source { file, slot } = sources[name]
    (file is not some(id) or not writes.files.has(id)) and slot == @renames.slot_of(name)
  })
}

fn Art.collect_reports(edit self, limit: Duration) {
  tasks.limit_waits(limit, () => {
    var has_ended = false
    while not has_ended {
      changes = tasks.limit_waits(quiet_time, () => @watch.next()) else break
      has_ended = changes.any(change => change.kind is :watch_ended)
      @reported.append(changes)
    }
  })
}

// Whether the kernel won't say who has the file open.
fn Art.depends_on_watch(self, name: Str) -> Bool {
  answer = @folder.is_open_for_writing(name) catch _ { return true }
  answer is none
}

// This may list folders, so it's kept out of the waits, which can be canceled at any point. Returns
// the files that were written to.
fn Art.note_reported(edit self) -> Set<FileId> {
  var changed = Set<FileId>(), written = Set<FileId>()
  for change in replace(edit @reported, []) {
    @note(change)
    id = @links.file_of(name_of(change)) else continue
    changed.add(id)
    if change.kind is :written { written.add(id) }
  }

  // What's reported under one of a file's names goes for all of them.
  settled = Clock.monotonic() + settle_time
  for id in changed {
    for name in @links.names_of(id) {
      @schedule.look_by(name, settled)
      if written.has(id) { @schedule.set_time(name, settled) }  // Only a write puts a look off.
    }
  }

  written
}

fn name_of(change: unix.Change) -> Text { system.decode_file_name(change.name) }

fn is_hidden(name: Str) -> Bool { name.split('/').any(part => part.starts_with(".")) }

fn is_image(name: Str) -> Bool {
  (_, some(extension)) = name.cut_last('.') else return false
  extension.lower_ascii() is "pam" | "pgm" | "pnm" | "ppm" and not is_hidden(name)
}

fn Art.note(edit self, change: unix.Change) {
  name = name_of(change)
  settled = Clock.monotonic() + settle_time
  match change.kind {
    :watch_ended => fail @folder.error("", :missing)
    :events_lost => {
      @links = Links()  // What was lost may have closed any file.
      @renames.note_lost_reports()
      @doubt_ends = Clock.monotonic() + overflow_doubt
      @look_below("", settled)
    }
    _ if change.is_folder => if not is_hidden(name) {
      @follow_reported_move(name, change)
      @look_below(name, settled)
    }
    _ if not is_image(name) => {}
    else => {
      @follow_reported_move(name, change)
      @links.note(@folder, name, change)
      @schedule.look_by(name, settled)
    }
  }
}

fn Art.follow_reported_move(edit self, name: Str, change: unix.Change) {
  // A listing won't find a file that has already left its new name, so a look has to find it
  // missing.
  @look_soon(@renames.follow_report(name, change, removal_grace))
}

// This takes in images whose time hasn't come, since they may have traded names with the others.
fn Art.follow_unreported_moves(edit self) {
  @look_soon(@renames.follow_unreported(@folder, @schedule.changed(), removal_grace))
}

fn Art.look_soon(edit self, names: [Text]) {
  settled = Clock.monotonic() + settle_time
  for name in names { @schedule.look_by(name, settled) }
}

// Makes each image due that is below a folder, or was. "" is the whole art folder.
fn Art.look_below(edit self, folder: Str, time: MonotonicTime) {
  prefix: Text = if folder.is_empty() { "" } else { "{folder}/" }
  entries = @folder.walk(
    folder,
    below => not is_hidden(below),
    (_, e) => report_unlisted(e),
  ) catch e {
    if folder.is_empty() { fail e }
    report_unlisted(e)
    []
  }

  var listed = Map.of(entries, entry => (prefix + entry.name, entry.stat))
  listed.retain((name, stat) => stat.kind is not :folder and is_image(name))
  for name in @schedule.tracked_below(prefix) + listed.keys() {
    @links.point(name, listed.get(name))
    @schedule.look_by(name, time)
  }
}

fn report_unlisted(failure: io.Error) {
  if failure.reason is not :missing | :not_folder { Log.line("can't list {failure}") }
}

// Returns none if it's too early to say.
fn Art.look_at(edit self, name: Str) -> Finding? {
  if @doubt_ends is some(time) and Clock.monotonic() < time and @depends_on_watch(name) {
    @schedule.look_by(name, time)
    return none
  }

  image = @read(name) catch e {
    problem = match e {
      Problem(problem) => problem
      netpbm.Problem(problem) => Problem.malformed(problem)
      io.Error(failure) => match failure.reason {
        :missing | :not_folder | :is_folder => return @note_absence(name)
        // A link in the place of one of its folders.
        :link if failure.path != @folder.name_of(name) => return @note_absence(name)
        :changed => Problem.still_open
        :too_large => Problem.too_large
        else => Problem.unreadable(failure.reason)
      }
    }

    if reread_delay(problem) is some(delay) { @schedule.look_by(name, Clock.monotonic() + delay) }
    return :unusable(problem)
  }

  :saved(image)
}

// A problem with no retry lasts until the file changes, which the watch reports.
fn reread_delay(problem: Problem) -> Duration? {
  match problem {
    :still_open => open_retry
    :too_large | :cell_too_large | :malformed(_) | :unreadable(:denied | :link | :not_file) => none
    :unreadable(_) => error_retry
  }
}

fn Art.note_absence(edit self, name: Str) -> Finding? {
  if @schedule.give_grace(name, Clock.monotonic() + removal_grace) { return none }
  if not @renames.accept_removal(name) { return none }
  @schedule.forget(name)
  :removed
}

// A file that's being overwritten in place looks whole all along, so this also asks who has it
// open.
fn Art.read(edit self, name: Str) -> Image {
  // Nobody was seen to have the file open for writing, either before it was read or after.
  claim before io.File.read_all { Art.check_closed(_, name) returned _ }
  claim if succeeds {
    after io.File.read_all returned _ { Art.check_closed(_, name) returned _ }
  }

  file = @folder.open(name)
  bytes = file.fail_if_changed(() => {
    @check_closed(name)
    contents = file.read_all(max_file_size(@side))
    @check_closed(name)
    contents
  })

  if not cells.fits_on_sheet(netpbm.extent_of(bytes), @margin, @side) {
    fail if @margin == 0 { Problem.too_large } else { Problem.cell_too_large }
  }

  netpbm.decode(bytes)
}

// Without CAP_LEASE, the kernel only answers for this user's own files. For others, the watch's
// reports have to do.
fn Art.check_closed(edit self, name: Str) {
  is_open = @folder.is_open_for_writing(name)
  if is_open is none and not replace(edit @has_warned, true) {
    Log.line(
      "the kernel won't say who has {name} open, so a half-saved image may show. Grant CAP_LEASE to prevent that"
    )
  }

  if is_open else @links.is_unclosed(name) { fail Problem.still_open }
}

// Keeps a stray huge file from using up the memory. A pixel takes at most 18 bytes, as text, so
// this leaves plenty for spaces and comments.
fn max_file_size(side: Length) -> Int { side * side * 32 + (1 << 20) }
