// These tests run the real main on a simulated machine. So do those in scenes/, which has a file
// for each subject.
import system
import unix
import server/scenarios { CommandResult, main_host, read_file, run_command, write_file }
import ./studio { flat, latest_map, save }
import ./scenes/helpers { start_watcher }

with scenarios

// ART begins with a.pgm and b.pgm, which are 2 by 2 in their own letters.
pub fn in_studio(scene: fn()) {
  a = flat('a', 2, 2).file()
  b = flat('b', 2, 2).file()
  scenarios.run(main, autostart: false, files: [("art/a.pgm", a), ("art/b.pgm", b)], scene)
}

pub fn in_empty_studio(scene: fn()) {
  scenarios.run(main, autostart: false, files: [("art/notes.txt", List<u8>())], scene)
}

// The simulated disk keeps no birth times. One will do for every file, so long as none is removed.
data OneBirthTime {}

OneBirthTime is FileInfo {
  fn id_of(self, _file: system.OpenFile) -> FileInfo.id_of {
    :ok(unix.FileIdentity { mount: 1, created: 1 })
  }

  forward stat, stat_of, open_parent, read_folder, read_names, read_link_in, disk_space
  forward get_attribute, read_attributes, check_access, has_writer_in, real_path_of
  forward take_cause, forget_causes, are_new_files_private
}

fn main_with_birth_times() -> u8 {
  with FileInfo = OneBirthTime {} { main() }
}

pub fn in_studio_with_birth_times(scene: fn()) {
  scenarios.run(main_with_birth_times, autostart: false, scene)
}

test "a change goes into free space, and the old map still shows the old image" {
  in_studio(() => {
    watcher = start_watcher()
    first = latest_map()
    expect first.map == 1 and first.view() == "aabb/aabb/..../...."

    save("a", flat('A', 3, 1))
    expect latest_map().map == 2 and latest_map().view() == "..bb/..bb/AAA./...."
    expect first.view() == "aabb/aabb/..../...."
    expect watcher.stderr()
      == "map 1: 2 placed, 0 removed, on a fresh sheet\nmap 2: 1 placed, 0 removed\n"
  })
}

test "it refuses to start where it can't work" {
  in_studio(() => {
    expect run_command("nowhere out")
      == CommandResult { exit_code: 1, stderr: "livesheet: \"nowhere\": no such file or folder\n" }
    expect run_command("art art/out").exit_code == 2
    expect run_command("art out --size 0").exit_code == 2

    write_file("damaged/map.json", "[]")
    expect run_command("art damaged") is CommandResult { exit_code: 1, stderr, .. }
      and stderr.contains("map.json is damaged")
    expect read_file("damaged/map.json") == "[]"

    _ = start_watcher()
    expect run_command("art out")
      == CommandResult { exit_code: 1, stderr: "livesheet: out: another livesheet is using it\n" }
  })
}

test "any other margin is a wrong command line" {
  in_studio(() => {
    expect run_command("art out --margin {each("3", "128", "x", "-1")}").exit_code == 2
    expect not main_host().run_function(() => io.exists("out"))
  })
}
