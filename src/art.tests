import file_details
import system { Disks, FakeDisk, FakeLog }
import unix { FakeWatch }

fn disk() -> FakeDisk {
  var fake = FakeDisk.new()
  fake.files["art/a.pgm"] = copy "P5 2 1 255\naa".bytes
  fake
}

with Fs, Disk, Disks, FileInfo, FileControl = disk(), Watch = FakeWatch.new(), Log = FakeLog.new()

// What's found in that time, with each gray image as its samples, and repeats left out.
fn Art.found_in(edit self, time: Duration) -> List<Text> {
  var lines = List<Text>()
  end = Clock.monotonic() + time
  while Clock.monotonic() < end {
    for name, finding in @findings() {
      _ = lines.push_unique(match finding {
        :saved(image) => "{name} {image.pixels.chunks(4).map(pixel => pixel[0]).utf8_lossy()}"
        :measured(extent) => "{name} {extent.width} by {extent.height}"
        :removed => "{name} removed"
        :unusable(problem) => "{name} {problem.message()}"
      })
    }

    tasks.limit_waits(end - Clock.monotonic(), () => @wait())
  }

  lines.sorted()
}

fn open_art() -> Art { Art.open("art", Frozen.of(Layout.blank(0, 4, 0))) }

fn showing(name: Text, width: Length, height: Length) -> Frozen<Layout> {
  changes = Changes { saved: Map.of_pairs([(name, Extent { width, height })]) }
  Frozen.of(Layout.blank(0, 4, 0).next(changes, 0).layout)
}

fn watching() -> Art {
  var art = open_art()
  expect art.found_in(1s) == ["a.pgm aa"]
  art
}

test "images are found at any depth, and other files are left alone" {
  var art = watching()
  io.make_folders("art/deep/er")
  io.make_folders("art/.git")
  for path in ["art/deep/er/B.PGM", "art/.git/c.pgm", "art/.d.pgm", "art/e.pgm~", "art/pgm"] {
    Fs.files[path] = copy "P5 1 1 255\nb".bytes
  }

  expect art.found_in(1s) == ["deep/er/B.PGM b"]
  expect open_art().found_in(1s) == ["a.pgm aa", "deep/er/B.PGM b"]
}

// The kernel won't say who has another user's file open.
fn give_to_another_user() {
  file_details.chown("art/a.pgm", 7, none)
  Fs.user = 1000
}

test "a save in place is read only once its file is closed" (can_ask_kernel: Bool) {
  if not can_ask_kernel { give_to_another_user() }
  var art = watching()
  file = io.open_to_write("art/a.pgm")
  file.write_at(11, "b")
  expect art.found_in(1m) == ["a.pgm it's still being written"]
  file.write_at(12, "b")
  file.close()
  expect art.found_in(1s) == ["a.pgm bb"]
}

test "a save that began before the watch isn't read either" {
  file = io.open_to_write("art/a.pgm")
  file.write_at(11, "b")
  var art = open_art()
  expect art.found_in(1s) == ["a.pgm it's still being written"]
  file.close()
}

// An artist who overwrites "aa" with "bb" in place, so timed that the watcher's read gets "ba". The
// save begins just before that read if it hasn't yet, and may end just after it.
type Overwriter {
  ends_in_read: Bool,
  // A write may leave the file's time alone, within one tick or through a mapping.
  changes_time: Bool = true,
  file: io.File? = none,
  was_read: Bool = false,
}

fn Overwriter.write(edit self, at: Int) fails io.Error {
  was = file_details.metadata("art/a.pgm", follow: false) else panic("a.pgm is gone")
  file = @file.take() else io.Folder.open_to_edit("art").open_to_write("a.pgm", create: false)
  file.write_at(at, "b")
  @file = file
  if not @changes_time {
    file_details.set_times("art/a.pgm", was.modified, was.accessed)
  }
}

fn Overwriter.begin(edit self) fails io.Error {
  if @file is none { @write(11) }
}

fn Overwriter.end(edit self) fails io.Error {
  @write(12)
  if @file.take() is some(file) { file.close() }
}

Overwriter is Disk {
  fn read_at_yielding(
    edit self,
    f: system.OpenFile,
    at: Int,
    edit into: [u8],
  ) -> Disk.read_at_yielding {
    if replace(edit @was_read, true) { return Disk.read_at_yielding(f, at, edit into) }
    @begin() catch e { panic("{e}") }
    count = Disk.read_at_yielding(f, at, edit into)
    if @ends_in_read {
      @end() catch e { panic("{e}") }
    }

    count
  }

  forward open, open_like, open_to_change, open_above, save_target, draft, draft_in_turn, draft_like
  forward create_to_replace, publish, copy_range, read_at, write_at, sync, sync_yielding
  forward resize, reserve, truncate_and_reopen, size, stat_file, lock, is_locked, sync_parent
  forward unlink, keep_open, free_space, close, real_path
}

// The next three call `look_at`, so that the watch's reports can't help. Each has one clue left.
test "a save that begins during the read is noticed by its open file" {
  var art = watching()
  with Disk = Overwriter { ends_in_read: false, changes_time: false } {
    expect art.look_at("a.pgm") == :unusable(:still_open)
  }
}

test "a save that ends during the read is noticed by its open file" {
  var art = watching(), artist = Overwriter { ends_in_read: true, changes_time: false }
  artist.begin()
  with Disk = take artist { expect art.look_at("a.pgm") == :unusable(:still_open) }
}

test "a save that begins and ends during the read is noticed by the file's time" {
  var art = watching()
  with Disk = Overwriter { ends_in_read: true } {
    expect art.look_at("a.pgm") == :unusable(:still_open)
  }
}

test "however a save falls around the read, only the finished image is found" {
  if each(false, true) { give_to_another_user() }
  var art = open_art()
  var artist = Overwriter { ends_in_read: each(false, true), changes_time: each(false, true) }
  if each(false, true) { artist.begin() }  // The watcher hasn't heard of this yet.

  with Disk = edit artist {
    expect art.findings().all((_, finding) => finding is not :saved(_))
  }

  if artist.file is not none {
    expect art.found_in(1m) == ["a.pgm it's still being written"]
    artist.end()
  }

  expect art.found_in(1s) == ["a.pgm bb"]
}

test "a look keeps a sheet's worth of pixels, and those that may be showing" {
  for name in ["b", "c", "d"] { io.save("art/{name}.pgm", "P5 4 3 255\n" + name.repeat(12)) }
  var art = open_art()
  art.follow_map(showing("d.pgm", 4, 3))
  found = art.findings()
  expect found["c.pgm"] == :measured(Extent { width: 4, height: 3 })
  expect ["a.pgm", "b.pgm", "d.pgm"].all(name => found[name] is :saved(_))
  expect art.look_again(["c.pgm"])["c.pgm"] is :saved(_)
}

test "looking again doesn't cut short the time that a missing file has to come back" {
  var art = watching()
  io.remove("art/a.pgm")
  expect art.found_in(1s).is_empty() and art.look_again(["a.pgm"]).is_empty()
  expect art.found_in(2s) == ["a.pgm removed"]
}

test "a file that can't be shown says why" {
  var art = watching()
  io.save("art/a.pgm", "P5 2 1 255\nb")
  io.save("art/wide.pgm", "P5 5 1 255\nwwwww")
  expect art.found_in(1s) == ["a.pgm it ends early", "wide.pgm it's larger than the sheet"]
}

test "a file may have 32 bytes for each of the sheet's pixels, and 1 MB more" {
  var art = watching()
  image = "P2 1 1 255 98"
  padded = image.pad_end(4 * 4 * 32 + 1_048_576)
  io.save("art/a.pgm", padded)
  io.save("art/huge.pgm", padded + " ")
  expect art.found_in(1s) == ["a.pgm b", "huge.pgm it's larger than the sheet"]
}

test "a file that's missing for a moment isn't removed" {
  var art = watching()
  io.rename("art/a.pgm", "art/a.pgm~")
  expect art.found_in(1900ms).is_empty()
  io.save("art/a.pgm", "P5 1 1 255\nb")
  expect art.found_in(5s) == ["a.pgm b"]
  io.remove("art/a.pgm")
  expect art.found_in(3s) == ["a.pgm removed"]
}

test "moving a folder renames its images" {
  Fs.files["art/old/b.pgm"] = copy "P5 1 1 255\nb".bytes
  var art = Art.open("art", showing("gone.pgm", 1, 1))
  expect art.found_in(3s) == ["a.pgm aa", "gone.pgm removed", "old/b.pgm b"]
  io.rename("art/old", "art/new")
  expect art.found_in(3s) == ["new/b.pgm b", "old/b.pgm removed"]
}

test "the images of a folder that gave way to a link are removed" {
  Fs.files["art/walls/b.pgm"] = copy "P5 1 1 255\nb".bytes
  io.make_folders("empty")
  var art = open_art()
  expect art.found_in(1s) == ["a.pgm aa", "walls/b.pgm b"]
  io.remove_tree("art/walls")
  file_details.make_symlink("../empty", "art/walls")
  expect art.found_in(3s) == ["walls/b.pgm removed"]
}

type Room = hall | yard
type Shade = Int where 0 <= it <= 9
type Chore = save(Shade) | remove | move_to(Room) | put_file | put_link

fn do_chore(room: Room, chore: Chore) {
  path: Path = "art/{room.name}"
  top = io.Folder.open_to_edit("art")
  is_folder = top.stat(room.name)?.kind == :folder
  if chore is :move_to(other) {
    if top.exists(room.name) and other != room {
      top.remove_tree(other.name)
      top.rename(room.name, other.name)
    }

    return
  }

  if not (is_folder and chore is :save(_)) { top.remove_tree(room.name) }
  match chore {
    :save(shade) => {
      top.make_folders("{room.name}/deep")
      top.save("{room.name}/deep/{shade % 2}.pgm", "P5 1 1 255\n{shade}")
    }
    :put_file => top.save(room.name, "notes")
    :put_link => file_details.make_symlink("../elsewhere", path)
    :remove | :move_to(_) => {}
  }
}

// Adds the next findings to those so far, and compares them with a new look at the folder.
fn Art.expect_a_new_look(edit self, edit found: Map<Text, Text>) {
  for line in @found_in(3s) {
    (name, some(outcome)) = line.cut(' ') else panic("a line has a name and an outcome")
    if outcome == "removed" { _ = found.swap_remove(name) } else { found[name] = outcome }
  }

  expect found.map((name, outcome) => "{name} {outcome}").sorted() == open_art().found_in(1s)
}

test "however the folders are rearranged, what's been found is what a new look finds" (
  rounds: [[(Room, Chore); 2]; 6],
) {
  Fs.files["elsewhere/deep/0.pgm"] = copy "P5 1 1 255\ne".bytes
  var art = watching(), found = Map.of_pairs([(Text("a.pgm"), Text("aa"))])
  for chores in rounds {
    for (room, chore) in chores { do_chore(room, chore) }
    art.expect_a_new_look(edit found)
  }
}

table Slot | path: Str {
  a        | "a.pgm"
  b        | "b.pgm"
  deep     | "deep/c.pgm"
}

type LinkChore = overwrite(Shade) | replace(Shade) | link_to(Slot) | move_to(Slot) | remove

fn do_link_chore(slot: Slot, chore: LinkChore) {
  top = io.Folder.open_to_edit("art")
  top.make_folders("deep")
  match chore {
    :overwrite(shade) => {
      file = top.open_to_write(slot.path)
      file.write_at(0, "P5 2 1 255\n{shade}{shade}")
      file.close()
    }
    :replace(shade) => top.save(slot.path, "P5 2 1 255\n{shade}{shade}")
    :link_to(other) => if other != slot and top.exists(other.path) {
      top.remove(slot.path)
      file_details.make_hard_link_in(top, other.path, slot.path)
    }
    :move_to(other) => if top.exists(slot.path) { top.rename(slot.path, other.path) }
    :remove => top.remove(slot.path)
  }
}

test "however images are linked, saved and parted, what's been found is what a new look finds" (
  can_ask_kernel: Bool,
  rounds: [[(Slot, LinkChore); 2]; 6],
) {
  if not can_ask_kernel { give_to_another_user() }
  do_link_chore(:b, :link_to(:a))
  var art = open_art(), found = Map<Text, Text>()
  art.expect_a_new_look(edit found)
  for chores in rounds {
    for (slot, chore) in chores { do_link_chore(slot, chore) }
    art.expect_a_new_look(edit found)
  }
}

test "a half save updates none of a file's names, even one that comes or goes meanwhile" {
  if each(false, true) { give_to_another_user() }
  do_link_chore(:b, :link_to(:a))
  var art = open_art()
  expect art.found_in(1s) == ["a.pgm aa", "b.pgm aa"]

  (through, other) = each((Slot.a, Slot.b), (Slot.b, Slot.a))
  file = io.open_to_write("art/{through.path}")
  file.write_at(11, "b")
  var lines = art.found_in(each(0s, 1s))
  var names = [through.path, other.path]
  if each(false, true) {
    do_link_chore(:deep, :link_to(other))  // Its folder is new too.
    names[1] = Slot.deep.path
    do_link_chore(other, :remove)
  }

  lines.append(art.found_in(1m))
  expect not lines.any(line => line.ends_with("ba"))
  file.write_at(12, "b")
  file.close()
  expect art.found_in(1s) == names.sorted().map(name => "{name} bb")
}

test "no name gets a save that begins during its read, through another" {
  give_to_another_user()
  do_link_chore(:b, :link_to(:a))
  var art = open_art()
  var artist = Overwriter { ends_in_read: false, changes_time: false }
  with Disk = edit artist {
    expect art.findings().all((_, finding) => finding is not :saved(_))
  }
}

test "when the kernel's queue overflows, everything is looked at again" {
  var art = watching()
  Watch.read.answer_next(:ok([unix.Change { id: -1, kind: :events_lost }]))
  expect art.found_in(1s) == ["a.pgm aa"]
}

test "the watch fails once its folder is gone" {
  var art = watching()
  io.remove_tree("art")
  expect art.found_in(3s) fails io.Error { reason: :missing, .. }
}

// The kernel's queue of changes, which takes time to read, and overflows in a large burst.
type Backlog { changes: List<unix.Change> = [] }

const queue_capacity = 100

Backlog is Watch {
  fn read(edit self, w: unix.Watcher) -> Watch.read {
    if @changes.is_empty() {
      burst = Watch.read(w)
      :ok(changes) = burst else return burst
      @changes = copy changes.first_items(queue_capacity)
      if changes.size > queue_capacity { @changes.push(unix.Change { id: -1, kind: :events_lost }) }
    }

    if tasks.sleep(1ms) is not :woke { return :canceled }
    :ok([@changes.remove(0)])
  }

  forward open, add, add_tree, remove, close
}

fn flood(files: Int) {
  for index in 0..files { io.open_to_write("art/{index}.txt").close() }
}

test "another user's save in place isn't read while its report waits behind others" {
  give_to_another_user()
  var art = open_art()
  flood(10)
  file = io.open_to_write("art/a.pgm")
  file.write_at(11, "b")
  with Watch = Backlog {} { expect not art.found_in(1s).has("a.pgm ba") }
  file.close()
}

test "another user's save in place isn't taken for finished when the queue overflows" {
  give_to_another_user()
  var art = watching()
  file = io.open_to_write("art/a.pgm")
  file.write_at(11, "b")
  expect art.found_in(1s) == ["a.pgm it's still being written"]
  flood(queue_capacity)
  with Watch = Backlog {} { expect not art.found_in(1s).has("a.pgm ba") }
  file.close()
}

type FloodSize = Int where 0 <= it <= 80
type Pause = Int where 0 <= it <= 1500

test "however floods fall around a save in place, it's found only when it's finished" (
  can_ask_kernel: Bool,
  steps: [(FloodSize, Pause); 3],
) {
  if not can_ask_kernel { give_to_another_user() }
  var art = open_art()
  still_open = "a.pgm it's still being written"
  file = io.open_to_write("art/a.pgm")
  with Watch = Backlog {} {
    for step, (files, pause) in steps {
      flood(files)
      file.write_at(if step < 2 { 11 } else { 12 }, "b")
      expect art.found_in(Duration.from_ms(pause)).all(line => line == still_open)
    }

    flood(steps[0].0)
    file.close()
    expect art.found_in(10s).filter(line => line != still_open) == ["a.pgm bb"]
  }
}

test "a rename whose reports are lost is followed, unless its size or time has changed too" {
  var art = watching()
  art.follow_map(showing("a.pgm", 2, 1))
  flood(queue_capacity)
  io.rename("art/a.pgm", "art/b.pgm")
  is_changed = each(false, true)
  if is_changed { io.open_to_write("art/b.pgm").write_at(11, "bb") }
  with Watch = Backlog {} {
    while not art.findings().has("b.pgm") { art.wait() }
  }

  expect art.renames.involves("b.pgm") == not is_changed
}
