// Space is held for the game until it has acknowledged a later map.
import io
import tasks
import server/scenarios { main_host, read_file_bytes, wait, write_file }
import ../main { in_empty_studio, in_studio }
import ../studio { acknowledge, flat, half_saved, latest_map, save, save_file }
import ./helpers { Artist, Break, Small, digit, interrupt, start_watcher, use_up_the_room }

with scenarios

test "space is reused once the game has acknowledged a later map, and no sooner" {
  in_studio(() => {
    _ = start_watcher()
    for letter in "123".bytes { save("a", flat(letter, 2, 2)) }
    expect latest_map().view() == "..bb/..bb/..22/..22"
    acknowledge(1)
    expect latest_map().map == 3
    acknowledge(2)
    expect latest_map().view() == "33bb/33bb/..../...."
  })
}

test "an acknowledgment of a map that doesn't exist is never believed" {
  in_studio(() => {
    watcher = start_watcher()
    write_file("out/ack", each("3", "soon", "-1", "99999999999999999999999"))
    wait(1s)
    for letter in "123".bytes { save("a", flat(letter, 2, 2)) }
    expect latest_map().map == 3
    expect watcher.stderr().count("isn't the number of a published map") == 1
    acknowledge(3)
    expect latest_map().view() == "33bb/33bb/..../...."
  })
}

test "an acknowledgment that came too early isn't believed after a restart" {
  in_empty_studio(() => {
    save("a", flat(10, 2, 2))
    watcher = start_watcher("--size 8")
    first = latest_map()
    acknowledge(3)
    save("a", flat(20, 2, 2))
    save("a", flat(30, 2, 2))
    watcher.signal(:kill)
    _ = start_watcher("--size 8")
    save("a", flat(40, 2, 2))
    expect latest_map().map == 4 and latest_map().pictures()["a.pgm"] == flat(40, 2, 2)
    expect first.pictures()["a.pgm"] == flat(10, 2, 2)
  })
}

test "a right acknowledgment counts even if it's written while the watcher is down" {
  in_empty_studio(() => {
    save("a", flat(10, 4, 8))
    watcher = start_watcher("--size 8")
    acknowledge(1)
    if each(false, true) { acknowledge(2) }  // The same number, too early.
    save("a", flat(20, 4, 8))
    watcher.signal(:kill)
    acknowledge(2)
    _ = start_watcher("--size 8")
    save("a", flat(30, 4, 8))
    expect latest_map().map == 3 and latest_map().sheet == "sheet-1.pam"
    expect latest_map().pictures()["a.pgm"] == flat(30, 4, 8)
  })
}

test "an acknowledgment that's empty, too long or a folder frees nothing, and stops nothing" {
  in_studio(() => {
    watcher = start_watcher()
    use_up_the_room()
    save("a", flat('3', 2, 2))
    match each<Str?>("", "3" + " ".repeat(64), none) {
      some(text) => write_file("out/ack", text)
      none => main_host().run_function(() => io.make_folders("out/ack"))
    }

    wait(1s)
    expect latest_map().map == 3 and not watcher.stderr().contains("trying again")
    main_host().run_function(() => io.remove("out/ack"))
    acknowledge(3)
    expect latest_map().view() == "33bb/33bb/..../...."
  })
}

test "an acknowledgment that goes back has no effect" {
  in_studio(() => {
    _ = start_watcher()
    use_up_the_room()
    acknowledge(3)
    acknowledge(1)
    save("a", flat('3', 2, 2))
    expect latest_map().view() == "33bb/33bb/..../...."
  })
}

test "whatever follows an acknowledgment that came too early, the game's pixels stay" {
  in_studio(() => {
    var watcher = start_watcher()
    game = latest_map()
    if each(false, true) {
      watcher.signal(:kill)
      acknowledge(each(2, 3))
      watcher = start_watcher(each("--size 4", "--size 6"))
    } else {
      acknowledge(each(2, 3))
    }

    for round in 0..each(0, 1, 2) { save("a", flat(digit(round), 2, 2)) }
    _ = interrupt(watcher, each(Break.all))
    for letter in "xyz".bytes { save("a", flat(letter, 2, 2)) }
    expect game.view() == "aabb/aabb/..../...."

    acknowledge(latest_map().map)
    expect latest_map().view().contains("zz")
  })
}

test "scattered gaps bring a fresh sheet, and the old one lasts until the game has left it" {
  in_studio(() => {
    _ = start_watcher()
    save("a", flat('A', 2, 2))
    acknowledge(2)
    before = latest_map()
    save_file("b", half_saved())  // This one is carried over as it was.
    save("c", flat('c', 4, 2))
    expect latest_map().sheet == "sheet-3.pam" and latest_map().view() == "cccc/cccc/AAbb/AAbb"
    expect before.view() == "..bb/..bb/AA../AA.."

    acknowledge(3)
    expect read_file_bytes("out/sheet-1.pam") is none
  })
}

type Milliseconds = Int where 0 <= it <= 400

test "while artists save at the same time, what a lagging game shows never changes under it" (
  saves: [(Artist, Small, Small, Milliseconds); 12],
  game_lag: Milliseconds,
) {
  in_studio(() => {
    // There's room for any three images, but not for many old versions.
    _ = start_watcher("--size 6")
    _ = tasks.all(
      () => tasks.map(Artist.all, artist => {
        for round, (who, width, height, lag) in saves {
          if who != artist { continue }
          picture = flat(u8('A') + u8(round), width, height)
          write_file("art/{artist.name}.pgm", half_saved(picture, missing: 1))
          wait(Duration.from_ms(lag))
          write_file("art/{artist.name}.pgm", picture.file())
          wait(Duration.from_ms(lag))
        }
      }),
      () => for _ in 0..30 {
        map = latest_map()
        shown = map.view()
        write_file("out/ack", "{map.map}")
        wait(Duration.from_ms(400 + game_lag))
        expect map.view() == shown
      },
    )

    // Each artist's last save is showing.
    for round, (who, width, height, _) in saves {
      is_last = not saves[round + 1..].any(later => later.0 == who)
      expected = if is_last { width * height } else { 0 }
      expect latest_map().view().bytes.count(pixel => pixel == u8('A') + u8(round)) == expected
    }
  })
}
