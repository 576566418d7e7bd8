// livesheet ART OUT [--size PIXELS] [--margin M]
//
// Packs the images below ART into a sheet in OUT, and keeps it up to date while a game runs.
// It handles no signals, since it's safe to kill at any moment.
import cli
import io
import ./cells { Margin }
import ./geometry { Length }
import ./output
import ./watcher

// Keeps the images in ART packed into one sheet in OUT, for a running game.
data Livesheet {
  art: cli.File,
  out: cli.File,
  size: Length?,  // the sheet's width and height (default: as before, or 4096)
  // pixels around each image: 0, 1, 2, 4, 8, 16, 32 or 64 (default: as before, or 0)
  margin: Margin?,
}

Livesheet is cli.Cli {
  art as "ART", out as "OUT", size as "--size PIXELS", margin as "--margin M"
}

fn main() -> u8 {
  Livesheet { art, out, size, margin } = cli.read<Livesheet>("livesheet") catch e {
    return cli.report(e)
  }

  serve(watcher.Options { art: art.path(), output: out.path(), side: size, margin }) catch e {
    match e {
      output.Refusal(refusal) => io.report(1, "livesheet: {out}: {refusal.message}")
      io.Error(failure) => io.report(1, "livesheet: {failure}")
    }
  }
}

fn serve(options: watcher.Options) -> u8 {
  if io.is_within(options.output, options.art) {
    return cli.report(
      cli.invalid("livesheet", "OUT can't be inside ART, since a sheet is an image")
    )
  }

  _ = io.Folder.open_to_read(options.art)  // A mistyped ART shouldn't leave an OUT behind.
  watcher.run(options)
  0
}
