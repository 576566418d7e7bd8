import file_details
import system { Disks, FakeDisk, FakeLog }
import unix { FakeWatch }

fn disk() -> FakeDisk {
  var fake = FakeDisk.new()
  fake.files["art/a.pgm"] = copy "P5 2 1 255\naa".bytes
  fake
}

with Fs, Disk, Disks, FileInfo, FileControl = disk(), Watch = FakeWatch.new(), Log = FakeLog.new()

// What's found in that time, with each gray image as its samples, and repeats left out.
fn Art.found_in(edit self, time: Duration) -> List<Text> {
  var lines = List<Text>()
  end = Clock.monotonic() + time
  while Clock.monotonic() < end {
    for name, finding in @findings() {
      _ = lines.push_unique(match finding {
        :saved(image) => "{name} {image.pixels.chunks(4).map(pixel => pixel[0]).utf8_lossy()}"
        :removed => "{name} removed"
        :unusable(problem) => "{name} {problem.message()}"
      })
    }

    tasks.limit_waits(end - Clock.monotonic(), () => @wait())
  }

  lines.sorted()
}

fn watching() -> Art {
  var art = Art.open("art", 4, [])
  expect art.found_in(1s) == ["a.pgm aa"]
  art
}

test "images are found at any depth, and other files are left alone" {
  var art = watching()
  io.make_folders("art/deep/er")
  io.make_folders("art/.git")
  for path in ["art/deep/er/B.PGM", "art/.git/c.pgm", "art/.d.pgm", "art/e.pgm~", "art/pgm"] {
    Fs.files[path] = copy "P5 1 1 255\nb".bytes
  }

  expect art.found_in(1s) == ["deep/er/B.PGM b"]
  expect Art.open("art", 4, []).found_in(1s) == ["a.pgm aa", "deep/er/B.PGM b"]
}

test "a save in place is read only once its file is closed" (can_ask_kernel: Bool) {
  if not can_ask_kernel {
    file_details.chown("art/a.pgm", 7, none)
    Fs.user = 1000
  }

  var art = watching()
  file = io.open_to_write("art/a.pgm")
  file.write_at(11, "b")
  expect art.found_in(1m) == ["a.pgm it's still being written"]
  file.write_at(12, "b")
  file.close()
  expect art.found_in(1s) == ["a.pgm bb"]
}

test "a save that began before the watch isn't read either" {
  file = io.open_to_write("art/a.pgm")
  file.write_at(11, "b")
  var art = Art.open("art", 4, [])
  expect art.found_in(1s) == ["a.pgm it's still being written"]
  file.close()
}

test "a file that can't be shown says why" {
  var art = watching()
  io.save("art/a.pgm", "P5 2 1 255\nb")
  io.save("art/wide.pgm", "P5 5 1 255\nwwwww")
  expect art.found_in(1s) == ["a.pgm it ends early", "wide.pgm it's larger than the sheet"]
}

test "a file that's missing for a moment isn't removed" {
  var art = watching()
  io.rename("art/a.pgm", "art/a.pgm~")
  expect art.found_in(1900ms).is_empty()
  io.save("art/a.pgm", "P5 1 1 255\nb")
  expect art.found_in(5s) == ["a.pgm b"]
  io.remove("art/a.pgm")
  expect art.found_in(3s) == ["a.pgm removed"]
}

test "moving a folder renames its images" {
  Fs.files["art/old/b.pgm"] = copy "P5 1 1 255\nb".bytes
  var art = Art.open("art", 4, ["gone.pgm"])
  expect art.found_in(3s) == ["a.pgm aa", "gone.pgm removed", "old/b.pgm b"]
  io.rename("art/old", "art/new")
  expect art.found_in(3s) == ["new/b.pgm b", "old/b.pgm removed"]
}

test "when the kernel's queue overflows, everything is looked at again" {
  var art = watching()
  Watch.read.answer_next(:ok([unix.Change { id: -1, kind: :events_lost }]))
  expect art.found_in(1s) == ["a.pgm aa"]
}

test "the watch fails once its folder is gone" {
  var art = watching()
  io.remove_tree("art")
  expect art.found_in(3s) fails io.Error { reason: :missing, .. }
}
