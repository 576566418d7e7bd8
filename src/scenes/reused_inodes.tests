// A new file that gets a deleted one's inode isn't taken for it.
import io
import server/scenarios { main_host, remove_file }
import ../main { in_empty_studio }
import ../studio { acknowledge, flat, half_saved, latest_map, save }
import ./helpers { Pause, Side, copy_in, digit, next_maps, rename, start_watcher }

with scenarios

// The simulated disk gives the next new file the inode number that this frees.
fn throw_away(path: Str) {
  main_host().run_function(() => {
    top = io.Folder.open_to_edit(".")
    top.rename("art/{path}", "trash")
    top.remove_tree("trash")
  })
}

test "a new image that gets a deleted one's inode doesn't get its pixels" {
  in_empty_studio(() => {
    copy_in("brick/albedo.pgm", flat(10, 2, 2).file())
    save("n", flat(20, 2, 2))
    has_room = each(false, true)
    watcher = start_watcher(if has_room { "--size 8" } else { "--size 4" })
    acknowledge(1)
    wood = flat(99, 4, 4)
    throw_away("brick")
    copy_in("wood/albedo.pgm", if has_room { half_saved(wood, missing: 3) } else { wood.file() })
    expect next_maps(3s).map(map => map.images.keys()) == [["n.pgm"]]
    expect watcher.stderr().contains("wood/albedo.pgm: there's no room") == not has_room

    save("wood/albedo", wood)
    if has_room {
      expect latest_map().pictures()["wood/albedo.pgm"] == flat(99, 4, 4)
    }
  })
}

type Fate = stays | moves | is_thrown_away | goes_with_folder | is_removed

test "however files come and go, a name shows only its own file's pixels" (
  steps: [(Fate, Side, Bool, Pause); 8],
) {
  in_empty_studio(() => {
    // Each folder's name begins with the gray of the only file that's ever in it.
    copy_in("0/albedo.pgm", flat('0', 2, 2).file())
    _ = start_watcher()
    for last, (fate, side, is_whole, pause) in steps {
      match fate {
        :stays => {}
        :moves => rename("{last}>{last}-attic/box")
        :is_thrown_away => throw_away("{last}/albedo.pgm")
        :goes_with_folder => throw_away("{last}")
        :is_removed => remove_file("art/{last}/albedo.pgm")
      }

      picture = flat(digit(last + 1), side, side)
      copy_in(
        "{last + 1}/albedo.pgm",
        if is_whole { picture.file() } else { half_saved(picture, missing: 3) },
      )
      for _ in 0..[0, 1, 5, 110][pause] {
        for map in next_maps(20ms) {
          expect map.pictures().all((name, shown) => shown.samples[0] == name[0])
        }
      }
    }
  })
}
