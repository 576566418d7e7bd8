// Saves that have to wait for room, or for a slow game.
import tasks
import server/scenarios { remove_file, wait, write_file }
import ../main { in_empty_studio, in_studio }
import ../studio { acknowledge, flat, half_saved, latest_map, save }
import ./helpers { Artist, Small, start_watcher, use_up_the_room }

with scenarios

test "an image with no room keeps its previous version until there is some" {
  in_studio(() => {
    watcher = start_watcher()
    acknowledge(1)
    save("a", flat('A', 3, 3))
    expect latest_map().map == 1
    expect watcher.stderr().contains("not updating a.pgm: there's no room")

    remove_file("art/b.pgm")
    wait(3s)
    expect latest_map().view() == "AAA./AAA./AAA./...."
  })
}

test "an image that a fresh sheet would take shows, however many others wait" {
  in_empty_studio(() => {
    save("bar", flat(1, 2, 8))
    killed = start_watcher("--size 8")
    acknowledge(1)
    save("bar", flat(2, 2, 8))
    acknowledge(2)
    expect latest_map().images["bar.pgm"].x == 2
    killed.signal(:kill)

    others = each(7, 8, 200)
    write_file("art/a.pgm", flat(3, 6, 8).file())
    for index in 1..=others { write_file("art/z{index}.pgm", flat(4, 7, 1).file()) }
    watcher = start_watcher("--size 8")
    acknowledge(latest_map().map)
    expect latest_map().sheet == "sheet-3.pam"
    expect latest_map().images.keys().sorted() == ["a.pgm", "bar.pgm"]
    expect not watcher.stderr().contains("a.pgm: there's no room")
    for index in 1..=others {
      expect watcher.stderr().count("z{index}.pgm: there's no room") == 1
    }
  })
}

test "an image that's removed while its save waits for room doesn't come back" {
  in_studio(() => {
    _ = start_watcher()
    use_up_the_room()
    (name, outcome) = each(("a", "..bb/..bb/..../...."), ("new", "..bb/..bb/..22/..22"))
    save(name, flat('3', 2, 2))
    remove_file("art/{name}.pgm")
    wait(3s)
    acknowledge(latest_map().map)
    expect latest_map().view() == outcome
  })
}

test "a save that waits for room gives way to a later one" {
  in_studio(() => {
    _ = start_watcher()
    use_up_the_room()
    save("a", flat('3', 2, 2))
    (later, outcome) = each(
      (flat('4', 2, 2), "44bb/44bb/..../...."),
      (flat('2', 2, 2), "..bb/..bb/..22/..22"),  // This is the version that's showing.
    )
    save("a", later)
    acknowledge(3)
    expect latest_map().view() == outcome
  })
}

test "a waiting image that's half saved when room appears waits for that save, and holds up none" {
  in_studio(() => {
    _ = start_watcher()
    use_up_the_room()
    save("a", flat('3', 2, 2))
    save("c", flat('c', 2, 2))
    write_file("art/a.pgm", half_saved(flat('4', 2, 2), missing: 2))
    wait(each(0s, 1s))  // The watcher may not have looked at it yet.
    acknowledge(2)
    expect latest_map().view() == "ccbb/ccbb/..22/..22"
    acknowledge(4)
    expect latest_map().map == 4
    save("a", flat('4', 2, 2))
    expect latest_map().view() == "ccbb/ccbb/44../44.."
  })
}

// A game that reads the latest map, takes a while to load it, acknowledges it, and repeats.
fn play_slowly(load_time: Duration, loads: Int) {
  for _ in 0..loads {
    map = latest_map()
    wait(load_time)
    write_file("out/ack", "{map.map}")
  }
}

fn gray_of(name: Str) -> Int { latest_map().pictures()["{name}.pgm"].samples[0] }

test "with a slow game, one image's frequent saves don't keep another's from showing" {
  in_empty_studio(() => {
    save("a", flat(10, 2, 2))
    save("z", flat(10, 6, 2))
    _ = start_watcher("--size 6")
    acknowledge(1)
    phase = 100ms * each(0..10)
    _ = tasks.all(
      () => play_slowly(1s, 25),
      () => {
        wait(phase)
        for count in 1..=50 {
          write_file("art/a.pgm", flat(u8(10 + count), 2, 2).file())
          wait(400ms)
          if count == 8 { write_file("art/z.pgm", flat(99, 6, 2).file()) }
          if count == 20 { expect gray_of("z") == 99 }
          expect gray_of("a") > 10 + count - 12
        }
      },
    )

    expect gray_of("a") == 60 and latest_map().sheet == "sheet-1.pam"
  })
}

// An artist who saves every so many ticks, in each of two shapes by turns.
data Habit { period: Period, shapes: [(Wide, Small); 2] }
type Period = Int where 1 <= it <= 4
type Wide = Int where 1 <= it <= 6

test "however often and in whatever shapes others save, a save shows within a few acknowledgments" (
  habits: [Habit; 3],
  has_hopeless_image: Bool,
) {
  in_empty_studio(() => {
    // Any three of these fit, one above another.
    for artist in Artist.all { save(artist.name, flat(0, 2, 2)) }
    _ = start_watcher("--size 9")
    if has_hopeless_image { save("huge", flat(0, 9, 9)) }
    _ = tasks.all(
      () => play_slowly(610ms, 20),
      () => for tick in 1..=60 {
        for artist in Artist.all {
          Habit { period, shapes } = habits[Int(artist)]
          if tick % period != 0 { continue }
          (width, height) = shapes[tick / period % 2]
          write_file("art/{artist.name}.pgm", flat(u8(tick), width + 3, height).file())

          // That's two loads for each artist, and the time between two saves.
          expect gray_of(artist.name) >= tick - 19 - period
        }

        wait(200ms)
      },
    )
  })
}
