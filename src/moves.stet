// Works out which images' files have moved or been saved, from what the watch reports or else by
// looking at them.
import io
import unix

// The old and the new name of each of the files that have moved at once, as a folder's do.
pub type Move = List<(Text, Text)>

// What has happened to the images' files, in this order.
pub data News {
  left: List<Text> = [],  // The names that have lost their files.
  move: Move = [],
  saved: List<Text> = [],
}

// The first half of a rename: the file or folder that left, and the images that went with it.
data Departure { path: Text, names: List<Text> }

// What a file can be recognized by under another name. Its birth time is none on a disk that
// doesn't keep one.
data Fingerprint { stat: io.Stat, birth_time: Int? = none }

fn Fingerprint.may_be(self, other: Fingerprint) -> Bool {
  @stat.is_same_file(other.stat)
    and (@birth_time is none or other.birth_time is none or @birth_time == other.birth_time)
}

// A removed file's inode is given to another, so it takes a birth time too, or else the size and
// the time of the last write.
fn Fingerprint.is_same_as(self, other: Fingerprint) -> Bool {
  @may_be(other)
    and ((@birth_time is not none and @birth_time == other.birth_time) or @stat == other.stat)
}

data Sighting { name: Text, file: Fingerprint }

pub type Moves {
  occupied: Set<Text>,                      // The names that have files, as of the reports so far.
  departures: Map<Int, Departure> = Map(),  // By the number that's in both halves.
  // Each image's file at the last look. `Links` can't stand in for this, since it follows every
  // listing at once, and an unreported move only shows as a difference from what was there before.
  last_seen: Map<Text, Fingerprint> = Map(),
  outdated: Set<Text> = Set(),  // The images that are reported to have changed since then.
}

pub fn Moves.new(names: [Text]) -> Moves { Moves { occupied: Set.of(names) } }

pub fn Moves.has_file(self, name: Str) -> Bool { @occupied.has(name) }

// Takes a change to an image or a folder.
pub fn Moves.note(edit self, path: Str, change: unix.Change) -> News {
  // A removed folder was empty, and may be reported after the one that was renamed over it.
  if change.kind is :removed {
    if change.is_folder { return News {} }
    @forget(path)
    return News { left: [path] }
  }

  if change.kind is :moved_away {
    prefix = "{path}/"
    names: List<Text> = if change.is_folder {
      @occupied.filter(name => name.starts_with(prefix)).keys()
    } else {
      [path]
    }

    for name in names { _ = @occupied.swap_remove(name) }
    @departures[change.move_id] = Departure { path, names }
    return News { left: names }
  }

  if change.kind is :moved_here and @departures.swap_remove(change.move_id) is some(from) {
    return News { move: @arrive(from, path) }
  }

  if change.is_folder { return News {} }
  @occupied.add(path)
  if change.was_listed or change.kind is not :created | :written | :moved_here { return News {} }
  @outdated.add(path)
  News { saved: [path] }
}

fn Moves.arrive(edit self, from: Departure, path: Str) -> Move {
  move = from.names.map(name => (copy name, path + name[from.path.size..]))
  for (_, to) in move {
    @occupied.add(to)
    @outdated.add(to)
  }

  move
}

// Each fingerprint has to stay with its image through a reported move. An image that's already
// `shown` under a new name keeps its own for now, and `look_at` finds out whether its file was
// replaced or has left unreported.
pub fn Moves.move_fingerprints(edit self, move: Move, shown: Set<Text>) {
  for (name, to) in move {
    if shown.has(to) { continue }
    _ = @last_seen.swap_remove(to)
    @last_seen[to] = @last_seen.swap_remove(name) else continue
    if not @outdated.has(name) { _ = @outdated.swap_remove(to) }
  }
}

// After an overflow, there's no telling whether a file changed before it was moved or after.
pub fn Moves.note_lost_reports(edit self) { @outdated.extend(@last_seen.keys()) }

// Returns the moves to these names and the saves under them that weren't reported, as happens
// inside a folder that has only just been made or renamed.
pub fn Moves.look_at(edit self, folder: io.Folder, names: [Text]) -> News {
  found = names.filter_map(name => Sighting { name, file: try @fingerprint_of(folder, name) })
  var arrivals = Map<Int, List<Sighting>>()  // By inode.
  for each in found {
    if @last_seen.get(each.name) is some(was) and was.may_be(each.file) { continue }
    arrivals.get_or_insert(each.file.stat.inode, []).push(each)
  }

  move: Move = if arrivals.is_empty() { [] } else { @moves_to(arrivals, folder) }
  sources = Map.of(move, ((from, to)) => (copy to, copy from))
  saved = found.filter_map(each => {
    source = sources.get(each.name) else each.name
    is_accounted_for = @outdated.has(source) or @last_seen.get(source)?.stat == each.file.stat
    if is_accounted_for { none } else { copy each.name }
  })

  for (from, _) in move { @forget(from) }
  for Sighting { name, file } in found {
    @occupied.add(name)
    @last_seen[name] = file
    _ = @outdated.swap_remove(name)
  }

  News { move, saved }
}

fn Moves.moves_to(self, take arrivals: Map<Int, List<Sighting>>, folder: io.Folder) -> Move {
  var move = Move()
  for from, was in @last_seen {
    edit candidates = arrivals.get(was.stat.inode) else continue

    // A new hard link.
    if @fingerprint_of(folder, from) is some(left) and left.may_be(was) { continue }

    // The file name comes first, to tell apart hard links that moved together.
    namesake = candidates.find_where(to => {
      to.file.is_same_as(was) and file_name(to.name) == file_name(from)
    })

    at = namesake else candidates.find_where(to => to.file.is_same_as(was)) else continue
    move.push((copy from, candidates.remove(at).name))
  }

  move
}

fn file_name(name: Str) -> Str { name.cut_last('/').1 else name }

// A failure is left for the read of the image to report.
fn Moves.fingerprint_of(self, folder: io.Folder, name: Str) -> Fingerprint? {
  stat = try (folder.stat(name) catch _ { none })
  if @last_seen.get(name) is some(was) and was.stat == stat { return was }
  opened = folder.open(name) catch _ { return Fingerprint { stat } }
  :ok(identity) = FileInfo.id_of(opened.handle) else return Fingerprint { stat }
  Fingerprint { stat, birth_time: identity.created }
}

pub fn Moves.forget(edit self, name: Str) {
  _ = @occupied.swap_remove(name)
  _ = @last_seen.swap_remove(name)
  _ = @outdated.swap_remove(name)
}

// What's moved out of sight has no second half.
pub fn Moves.forget_departures(edit self) { @departures.clear() }
