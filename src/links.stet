// Which images share a file, so that a write counts for them all. Linux reports it only under the
// name that it went through, though it changes what all of the file's hard links hold.
import io
import unix

pub data FileId { device: Int, inode: Int }

// All of this is as of the reports so far.
pub type Links {
  ids: Map<Text, FileId> = Map(),
  names: Map<FileId, Set<Text>> = Map(),  // The inverse of `ids`.
  unclosed: Set<FileId> = Set(),          // The files that were written to, and not closed since.
}

pub fn Links.new() -> Links { Links {} }

pub fn Links.file_of(self, name: Str) -> FileId? { @ids.get(name) }

pub fn Links.names_of(self, id: FileId) -> List<Text> { @names.get(id)?.keys() else [] }

pub fn Links.is_unclosed(self, name: Str) -> Bool {
  @file_of(name) is some(id) and @unclosed.has(id)
}

// Takes a change to an image. Reports lag, so a write is put down to the file that had the name as
// of the earlier reports, and not to the one that has it now.
pub fn Links.note(edit self, folder: io.Folder, name: Str, change: unix.Change) {
  if change.kind is :moved_here | :moved_away | :removed { @point(name, none) }
  if change.kind is :created or @file_of(name) is none {
    @point(name, folder.stat(name) catch e {
      if e.reason is not :not_folder | :link | :denied { fail e }
      none
    })
  }

  // The watch makes up a write and a close for each file in a new folder. That close mustn't end a
  // save through another name.
  if change.was_listed { return }
  id = @file_of(name) else return
  if change.kind is :written { @unclosed.add(id) }
  if change.kind is :closed_after_write { _ = @unclosed.swap_remove(id) }
}

// Records which file has this name now, if any. A file is forgotten with its last name, since its
// inode may be given to another.
pub fn Links.point(edit self, name: Str, stat: io.Stat?) {
  id = stat.map(found => FileId { device: found.device, inode: found.inode })
  if @file_of(name) == id { return }
  if @ids.swap_remove(name) is some(was) {
    _ = @names[was].swap_remove(name)
    if @names[was].is_empty() {
      _ = @names.swap_remove(was)
      _ = @unclosed.swap_remove(was)
    }
  }

  if id is some(now) {
    @ids[name] = now
    @names.get_or_insert(now, Set()).add(name)
  }
}
