// Which images are the same file. Linux reports a write only under the name that it went through,
// though it changes what all of the file's hard links hold.
import io

pub data FileId { device: Int, inode: Int }

// `is_unclosed` means that it was written to, and not closed since.
data File { names: Set<Text> = Set(), is_unclosed: Bool = false }

pub type Links { ids: Map<Text, FileId>, files: Map<FileId, File> }

pub fn Links.new() -> Links { Links { ids: Map(), files: Map() } }

pub fn Links.file_of(self, name: Str) -> FileId? { @ids.get(name) }

pub fn Links.names_of(self, id: FileId) -> List<Text> { @files.get(id)?.names.keys() else [] }

// Records which file has this name now, if any. A file is forgotten with its last name, since its
// inode may be given to another.
pub fn Links.point(edit self, name: Str, stat: io.Stat?) {
  id = stat.map(found => FileId { device: found.device, inode: found.inode })
  if @file_of(name) == id { return }
  if @ids.swap_remove(name) is some(was) {
    _ = @files[was].names.swap_remove(name)
    if @files[was].names.is_empty() { _ = @files.swap_remove(was) }
  }

  if id is some(now) {
    @ids[name] = now
    @files.get_or_insert(now, File {}).names.add(name)
  }
}

pub fn Links.is_unclosed(self, name: Str) -> Bool {
  @file_of(name) is some(id) and @files[id].is_unclosed
}

pub fn Links.set_unclosed(edit self, name: Str, is_unclosed: Bool) {
  if @file_of(name) is some(id) { @files[id].is_unclosed = is_unclosed }
}
