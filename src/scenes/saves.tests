// Which saves and removals show, and whose.
import file_details
import io
import server/scenarios { HostProcess, main_host, remove_file, wait, write_file }
import ../main { in_empty_studio, in_studio }
import ../studio { Place, acknowledge, flat, half_saved, latest_map, save, save_file }
import ./helpers { Break, grays, interrupt, next_maps, output_file, start_watcher }

with scenarios

test "a half-saved image leaves the previous one showing" {
  in_studio(() => {
    watcher = start_watcher()
    whole = flat('A', 2, 2)
    for missing in reverse 1..=whole.file().size { save_file("a", half_saved(whole, missing)) }
    expect latest_map().map == 1 and latest_map().view() == "aabb/aabb/..../...."
    expect watcher.stderr().count("not updating a.pgm: it ends early") == 1
    save("a", whole)
    expect latest_map().view() == "..bb/..bb/AA../AA.."
  })
}

// The simulated kernel tells root about every file, as CAP_LEASE would, and others about their own.
const root = 0
const own_user = 1000
const other_user = 7

fn act_as(user: Int) {
  main_host().edit_disk(disk => { disk.user = user })
}

fn give(name: Str, user: Int) {
  act_as(root)
  main_host().run_function(() => file_details.chown("art/{name}.pgm", user, none))
  act_as(own_user)
}

fn warnings(watcher: HostProcess) -> List<Text> {
  watcher.stderr().lines().filter(line => line.contains("CAP_LEASE")).map(line => Text(line))
}

test "another user's saves show, with one warning unless the kernel will say who has them open" {
  in_studio(() => {
    (are_theirs, has_lease) = each((true, false), (true, true), (false, false))
    for name in ["a", "b"] {
      give(name, if are_theirs { other_user } else { own_user })
    }

    if has_lease { act_as(root) }
    watcher = start_watcher("--size 8")
    for level in [u8(10), 20, 30] {
      for name in ["a", "b"] {
        save(name, flat(level, 2, 2))
        expect latest_map().pictures()["{name}.pgm"] == flat(level, 2, 2)
        acknowledge(latest_map().map)
      }
    }

    if are_theirs and not has_lease {
      expect warnings(watcher) is [line]
        and line.contains("a.pgm")
        and line.contains("a half-saved image may show")
    } else {
      expect warnings(watcher).is_empty()
    }
  })
}

test "the warning comes once in a run, at the first image that the kernel won't say about" {
  in_studio(() => {
    for name in ["a", "b"] { give(name, own_user) }

    // It won't say about these either, but they're never shown.
    main_host().run_function(() => {
      file_details.make_symlink("a.pgm", "art/link.pgm")
      file_details.make_pipe("art/pipe.pgm", 0o600)
      io.save("art/private.pgm", flat('p', 1, 1).file())
      file_details.chmod("art/private.pgm", 0)
    })

    watcher = start_watcher()
    expect warnings(watcher).is_empty()

    give("b", other_user)
    save_file(
      "b",
      each(flat('B', 2, 2).file(), flat('b', 2, 2).file(), flat('B', 9, 9).file(), half_saved()),
    )
    expect warnings(watcher) is [line] and line.contains("b.pgm")

    how = each(Break.start_over, Break.lose_map)
    for _ in 0..2 { _ = interrupt(watcher, how) }
    give("a", other_user)
    save("a", flat('A', 1, 1))
    expect latest_map().view().contains("A") and warnings(watcher).size == 1

    watcher.signal(:kill)
    expect warnings(start_watcher()).size == 1
  })
}

test "saving the same pixels again makes no map, but another shape does" {
  in_studio(() => {
    _ = start_watcher()
    save_file("a", "P2 2 2 255 97 97 97 97\n")
    expect latest_map().map == 1
    save("a", flat('a', 4, 1))
    expect latest_map().view() == "..bb/..bb/aaaa/...."
  })
}

test "a save through one hard link updates the other, until the two are parted" {
  in_empty_studio(() => {
    save("a", flat(10, 2, 2))
    main_host().run_function(() => file_details.make_hard_link("art/a.pgm", "art/b.pgm"))
    _ = start_watcher("--size 8")
    acknowledge(1)

    main_host().run_function(() => io.open_to_write("art/a.pgm").write_at(0, flat(20, 2, 2).file()))
    wait(1s)
    linked = latest_map()
    expect linked.pictures().values() == [flat(20, 2, 2), flat(20, 2, 2)]
    acknowledge(linked.map)

    main_host().run_function(() => {
      io.save("new.pgm", flat(30, 2, 2).file())
      io.rename("new.pgm", "art/a.pgm")
    })

    wait(1s)
    expect latest_map().pictures()["a.pgm"] == flat(30, 2, 2)
    expect latest_map().pictures()["b.pgm"] == flat(20, 2, 2)
    expect latest_map().images["b.pgm"] == linked.images["b.pgm"]
  })
}

test "a PAM's TUPLTYPE is ignored, so CMYK is shown as red, green, blue and alpha" {
  in_empty_studio(() => {
    header = "P7\nWIDTH 1\nHEIGHT 1\nDEPTH 4\nMAXVAL 255\nTUPLTYPE CMYK\nENDHDR\n"
    write_file("art/a.pam", concat([header, [0, 255, 255, 0]]))
    watcher = start_watcher()
    expect latest_map().images["a.pam"] == Place { x: 0, y: 0, width: 1, height: 1 }
    expect output_file("sheet-1.pam")[4096..][..4] == [0, 255, 255, 0]
    expect watcher.stderr() == "map 1: 1 placed, 0 removed, on a fresh sheet\n"
  })
}

test "an image that's replaced by a symbolic link keeps its previous version until the link goes" {
  in_empty_studio(() => {
    save("a", flat(10, 4, 2))
    save("b", flat(20, 4, 2))
    watcher = start_watcher("--size 8")
    acknowledge(1)
    remove_file("art/a.pgm")
    main_host().run_function(() => file_details.make_symlink("b.pgm", "art/a.pgm"))
    expect next_maps(4s).is_empty() and grays() == "a.pgm 10, b.pgm 20"
    expect watcher.stderr().lines() is [_, line]
      and line.contains("a.pgm")
      and line.contains("symbolic link")

    main_host().run_function(() => io.remove("art/a.pgm"))  // `remove_file` leaves links alone.
    _ = next_maps(3s)
    expect grays() == "b.pgm 20"
  })
}

test "a removed image leaves the map" {
  in_studio(() => {
    _ = start_watcher()
    remove_file("art/a.pgm")
    wait(3s)
    expect latest_map().map == 2 and latest_map().view() == "..bb/..bb/..../...."
  })
}
