// Works out which images' files have moved, from what the watch reports.
import unix
import ./renames { Move }

// The first half of a rename: the file or folder that left, and the images that went with it.
data Departure { path: Text, names: List<Text> }

pub type Moves {
  present: Set<Text>,                       // The images that have files, as of the reports so far.
  departures: Map<Int, Departure> = Map(),  // By the number that's in both halves.
}

pub fn Moves.new(names: [Text]) -> Moves { Moves { present: Set.of(names) } }

pub fn Moves.has_file(self, name: Str) -> Bool { @present.has(name) }

// Takes a change to an image or a folder, and returns the move that it completes, if any.
pub fn Moves.note(edit self, path: Str, change: unix.Change) -> Move {
  if change.kind is :moved_away | :removed {
    prefix = "{path}/"
    names: List<Text> = if change.is_folder {
      @present.filter(name => name.starts_with(prefix)).keys()
    } else {
      [path]
    }

    for name in names { _ = @present.swap_remove(name) }
    if change.kind is :moved_away { @departures[change.move_id] = Departure { path, names } }
    return []
  }

  if not change.is_folder { @present.add(path) }
  if change.kind is not :moved_here { return [] }
  from = @departures.swap_remove(change.move_id) else return []
  move = from.names.map(name => (copy name, path + name[from.path.size..]))
  for (_, to) in move { @present.add(to) }
  move
}

// Records what a look at the image has found, which makes up for any reports that were lost.
pub fn Moves.note_look(edit self, name: Str, is_removed: Bool) {
  if is_removed { _ = @present.swap_remove(name) } else { @present.add(name) }
}

// What's moved out of sight has no second half.
pub fn Moves.forget_departures(edit self) { @departures.clear() }
