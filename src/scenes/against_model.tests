// The whole watcher against the plain model in model.tests.
import server/scenarios { remove_file, start_command, wait, write_file }
import ../main { in_studio }
import ../model { Model }
import ../studio { Picture, flat, half_saved, latest_map }
import ./helpers {
  Name, Shade, Side, drawing, output_file, rename, replace_file, sheet_names, start_watcher,
}

with scenarios

type Deed =
  | save(Shade, Side, Side)
  | repaint(Shade)  // in the size that's showing
  | undo            // back to the pixels that are showing
  | save_half
  | remove
  | rename(Name)

// Most rounds have no trouble, so that saves pile up behind a lagging game.
type Luck = Int where 0 <= it <= 25

// Each of these costs the watcher its map.
type Loss = remove_map | put_back_map | empty_map | replace_sheet
data Trouble { is_killed: Bool = false, loss: Loss? = none }

table trouble(luck: Luck) -> Trouble {
  3 or 4 => Trouble { is_killed: true }
  5      => Trouble { loss: :remove_map }
  6      => Trouble { is_killed: true, loss: :remove_map }
  7      => Trouble { loss: :put_back_map }
  8      => Trouble { is_killed: true, loss: :put_back_map }
  9      => Trouble { loss: :replace_sheet }
  10     => Trouble { loss: :empty_map }
  else   => Trouble {}
}

// `backups` has earlier versions of map.json, oldest first, and `age` chooses one.
fn suffer(loss: Loss, backups: [List<u8>], age: Int) {
  older = backups.filter(backup => backup != output_file("map.json"))
  match loss {
    :put_back_map if older.last_items(age + 1).first() is some(backup) =>
      replace_file("map.json", backup)
    :remove_map | :put_back_map => remove_file("out/map.json")
    :empty_map => write_file("out/map.json", "")
    :replace_sheet => replace_file(latest_map().sheet, output_file(latest_map().sheet))
  }
}

// The deeds of a round are done at the same moment, and while the watcher is down if it's killed.
data Round { first: (Name, Deed), second: (Name, Deed)?, luck: Luck, game_lag: MapsBehind? }
type MapsBehind = Int where 0 <= it <= 3

fn do_deed(
  edit files: Map<Text, Picture?>,
  edit model: Model,
  name: Name,
  deed: Deed,
  is_watched: Bool,
) {
  file = name.file()
  if deed is :rename(other) {
    if other == name { return }
    files[other.file()] = files.swap_remove(file) else return
    rename("{file}>{other.file()}")
    if is_watched { model.rename(file, other.file()) }
    return
  }

  shown = model.shown(file) else drawing(name, 0, 3, 3)
  if deed is :remove {
    if files.swap_remove(file) is not none { remove_file("art/{file}") }
    return
  }

  picture: Picture? = match deed {
    :save(shade, width, height) => drawing(name, shade, width, height)
    :repaint(shade) => drawing(name, shade, shown.width, shown.height)
    :undo => shown
    :save_half | :remove | :rename(_) => none
  }

  write_file("art/{file}", picture?.file() else half_saved(flat('x', 2, 2), missing: 1))
  files[file] = picture
}

// Reads the map each second, since a removal comes later than a save.
fn check_for(seconds: Int, edit model: Model) {
  for _ in 0..seconds {
    wait(1s)
    model.check_map(latest_map())
  }

  model.check_settled(sheet_names().keys())
}

test "the maps agree with a plain model of the rules" (rounds: [Round; 20]) {
  compare_with_model("--size 6", rounds)
}

test "the maps agree with the model when there's a margin" (rounds: [Round; 20], is_wide: Bool) {
  compare_with_model(if is_wide { "--size 15 --margin 2" } else { "--size 10 --margin 1" }, rounds)
}

fn compare_with_model(options: Str, rounds: [Round]) {
  in_studio(() => {
    var watcher = start_watcher(options), model = Model.new(latest_map())
    var files = Map.of(["a.pgm", "b.pgm"], name => (Text(name), model.shown(name)))
    var backups = List<List<u8>>()
    for Round { first, second, luck, game_lag } in rounds {
      Trouble { is_killed, loss } = trouble(luck)
      is_map_lost = loss is not none
      _ = backups.push_unique(output_file("map.json"))
      if is_killed { watcher.signal(:kill) }
      if loss is some(what) { suffer(what, backups, game_lag else 0) }
      is_watched = not is_killed and not is_map_lost
      do_deed(edit files, edit model, first.0, first.1, is_watched)
      if second is some((name, deed)) { do_deed(edit files, edit model, name, deed, is_watched) }
      if is_killed { watcher = start_command("art out") } else if is_map_lost { wait(5s) }
      if not is_watched {
        model.restart(is_map_lost, is_map_lost and (is_killed or loss == :replace_sheet))
      }

      model.look_at(files)
      check_for(3, edit model)

      write_file("out/ack", "{model.acknowledge(game_lag else continue)}")
      check_for(1, edit model)
    }
  })
}
