// Works out which images' files have moved, from what the watch reports or else from their Stats.
import io
import unix
import ./renames { Move }

// The first half of a rename: the file or folder that left, and the images that went with it.
data Departure { path: Text, names: List<Text> }

data Sighting { name: Text, stat: io.Stat }

pub type Moves {
  present: Set<Text>,                       // The images that have files, as of the reports so far.
  departures: Map<Int, Departure> = Map(),  // By the number that's in both halves.
  stats: Map<Text, io.Stat> = Map(),        // Each image's file, as it was last seen.
}

pub fn Moves.new(names: [Text]) -> Moves { Moves { present: Set.of(names) } }

pub fn Moves.has_file(self, name: Str) -> Bool { @present.has(name) }

// Takes a change to an image or a folder, and returns the move that it completes, if any.
pub fn Moves.note(edit self, path: Str, change: unix.Change, is_shown: fn(Str) -> Bool) -> Move {
  // A removed folder was empty, and may be reported after the one that was renamed over it.
  if change.kind is :removed {
    if not change.is_folder { @forget(path) }
    return []
  }

  if change.kind is :moved_away {
    prefix = "{path}/"
    names: List<Text> = if change.is_folder {
      @present.filter(name => name.starts_with(prefix)).keys()
    } else {
      [path]
    }

    for name in names { _ = @present.swap_remove(name) }
    @departures[change.move_id] = Departure { path, names }
    return []
  }

  if not change.is_folder { @present.add(path) }
  if change.kind is not :moved_here { return [] }
  from = @departures.swap_remove(change.move_id) else return []
  move = from.names.map(name => (copy name, path + name[from.path.size..]))
  for (name, to) in move {
    @present.add(to)

    // Each Stat has to stay with its image. One that's shown under this name keeps it for now, and
    // `look_at` finds out whether its file was replaced or has left unreported.
    if is_shown(to) { continue }
    _ = @stats.swap_remove(to)
    if @stats.swap_remove(name) is some(stat) { @stats[to] = stat }
  }

  move
}

// Returns the moves to these names that weren't reported, as happens inside a folder that has only
// just been made or renamed.
pub fn Moves.look_at(edit self, folder: io.Folder, names: [Text]) -> Move {
  found = names.filter_map(name => Sighting { name, stat: try stat_of(folder, name) })
  var arrivals = Map<Int, List<Sighting>>()  // By inode.
  for each in found {
    if @stats.get(each.name) is some(was) and was.is_same_file(each.stat) { continue }
    arrivals.get_or_insert(each.stat.inode, []).push(each)
  }

  move: Move = if arrivals.is_empty() { [] } else { @moves_to(arrivals, folder) }
  for (from, _) in move { @forget(from) }
  for Sighting { name, stat } in found {
    @present.add(name)
    @stats[name] = stat
  }

  move
}

fn Moves.moves_to(self, take arrivals: Map<Int, List<Sighting>>, folder: io.Folder) -> Move {
  var move = Move()
  for from, was in @stats {
    edit candidates = arrivals.get(was.inode) else continue
    left_behind = stat_of(folder, from)
    if left_behind is some(stat) and stat.is_same_file(was) { continue }  // It's a new hard link.

    // A removed file's inode is reused, so the file name has to match too, or else the size and the
    // time. The file name comes first, to tell apart hard links that moved together.
    namesake = candidates.find_where(to => {
      left_behind is none and to.stat.is_same_file(was) and file_name(to.name) == file_name(from)
    })

    at = namesake else candidates.find_where(to => to.stat == was) else continue
    move.push((copy from, candidates.remove(at).name))
  }

  move
}

fn file_name(name: Str) -> Str { name.cut_last('/').1 else name }

// A failure is left for the read of the image to report.
fn stat_of(folder: io.Folder, name: Str) -> io.Stat? {
  folder.stat(name) catch _ { none }
}

pub fn Moves.forget(edit self, name: Str) {
  _ = @present.swap_remove(name)
  _ = @stats.swap_remove(name)
}

// What's moved out of sight has no second half.
pub fn Moves.forget_departures(edit self) { @departures.clear() }
