// The event loop, which turns what's found in the art folder into maps.
import io
import tasks
import ./art { Art, Finding }
import ./backlog { Backlog }
import ./cells { Margin, Slot }
import ./geometry { Length }
import ./layout { Layout, Step }
import ./netpbm { Image }
import ./output { Output, Published, Recovery, Refusal }
import ./sheet { Sheet }

const start_over_delay = 5s

// No watch reports that a path has come to name another folder, so it's checked at least this
// often.
const path_check_time = 5s

// How long waiting images are tried on a fresh sheet before other saves are served.
const trial_time = 100ms

pub data Options { art: Path, output: Path, side: Length?, margin: Margin? }

// What a run remembers when it starts over.
data Memory { published: Published = Published {}, has_warned: Bool = false }

type Watcher {
  options: Options,
  art: Art,
  output: Output,
  layout: Frozen<Layout>,  // The latest map, which `art` shares.
  backlog: Backlog = Backlog(trial_time),
}

// Runs until the task is canceled. After a failure, such as a full disk, it can't know what was
// written, so it starts over from the files just as it would after a crash.
pub fn run(options: Options) {
  // Nothing gets around the rules that `Output.write_step` keeps.
  claim never uses Sheet.paint except [Output.write_step]
  claim never uses io.Folder.save except [Output.write_step]

  // Nor around the check that a file is a sheet before it's removed.
  claim never uses io.Folder.remove except [Output.remove_sheet]

  var memory = Memory {}
  loop {
    run_until_failure(options, edit memory) catch io.Error(failure) {
      // If it never worked, someone is there to see why.
      if memory.published.layout.is_blank() { fail failure }
      Log.line("trying again in {start_over_delay}: {failure}")
    }

    if tasks.sleep(start_over_delay) is not :woke { return }
  }
}

fn run_until_failure(options: Options, edit memory: Memory) {
  var watcher = Watcher.start(options, edit memory)
  while not tasks.is_canceled() {
    watcher.run_one_pass() catch io.Error(failure) {
      if not watcher.layout.is_blank() {
        memory.published = watcher.output.published(watcher.layout)
      }

      memory.has_warned = watcher.art.has_warned
      fail failure
    }
  }
}

fn Watcher.start(options: Options, edit memory: Memory) -> Watcher {
  var output = Output.open(options.output)
  Recovery { layout: recovered, is_from_memory } = output.recover(memory.published)
  side = options.side else recovered.side
  margin = options.margin else recovered.margin
  layout = if is_from_memory or side != recovered.side or margin != recovered.margin {
    move_to_fresh_sheet(edit output, recovered, side, margin)
  } else {
    recovered
  }

  if is_from_memory { memory.published = output.published(layout) }
  shown = Frozen.of(layout)
  Watcher { options, art: Art.open(options.art, shown, memory.has_warned), output, layout: shown }
}

fn move_to_fresh_sheet(
  edit output: Output,
  layout: Layout,
  side: Length,
  margin: Margin,
) -> Layout {
  // Every image comes along, and there's always room unless the sheet shrinks or the margin grows.
  claim if succeeds and not layout.is_blank() {
    every name, _ in layout.images { result.images.has(name) }
  }

  claim if side >= layout.side and margin <= layout.margin { never fails Refusal }
  claim if succeeds { result.side == side and result.margin == margin }

  if layout.is_blank() { return Layout.blank(layout.number, side, margin) }
  step = layout.repacked(side, margin, Map()) else layout.copied(side, margin, Map()) else {
    fail if margin == layout.margin { Refusal.too_small } else { Refusal.margin_too_wide }
  }

  next = output.publish(layout, step, Map()).layout
  note: LogLine = if margin > 0 { ", with a margin of {margin}" } else { "" }
  Log.line("map {next.number}: on a fresh sheet of {side} by {side}{note}")
  next
}

fn Watcher.run_one_pass(edit self) {
  @publish_changes()
  if not @backlog.has_news {
    tasks.limit_waits(path_check_time, () => {
      tasks.cancel_when_with(edit @output, () => @art.wait(), (edit output) => output.wait())
    })
  }

  check_path(@options.art, @art.folder)
  check_path(@options.output, @output.folder)
  @output.check_intact(@layout)
}

// Fails unless the path still leads to the folder that was opened.
fn check_path(path: Path, folder: io.Folder) {
  named = io.stat(path) else fail io.error(path, :missing)
  if folder.stat() is not some(opened) or not named.is_same_file(opened) {
    fail io.error(path, :changed)
  }
}

fn Watcher.publish_changes(edit self) {
  var images = Map<Text, Image>()
  @accept_all(@art.findings(), edit images)
  if @output.follow_game(@layout) { @backlog.note_acknowledgment() }
  @publish_renames(images)

  while @backlog.has_news {
    plan = @backlog.next_plan(@layout, @output.acknowledged, name => @art.is_due(name))
    :publish(step) = take plan else return
    if step.placed.all((name, _) => images.has(name)) {
      @publish(step, images)
    } else {
      @read_again(step, edit images)
    }
  }
}

// This comes before any other step, since the backlog goes by the names that the files have now.
fn Watcher.publish_renames(edit self, images: Map<Text, Image>) {
  loop {
    batch = @art.propose_renames(@backlog.changes)
    @backlog.set_aside(batch.unsettled)
    renamed = batch.new_names.size
    step = @backlog.renaming_step(
      @layout,
      batch.new_names,
      @output.acknowledged,
      name => images.has(name),
    )
    match @art.settle_renames(batch, step) {
      :called_off(names) => @backlog.set_aside(names)
      :stands => {
        if take step is some(next) { @publish(next, images, renamed) }
        return
      }
    }
  }
}

// Gets the pixels that the step needs. The files may have changed, so it has to be planned again.
fn Watcher.read_again(edit self, step: Step, edit images: Map<Text, Image>) {
  images.retain((name, _) => step.placed.has(name))
  missing = step.placed.keys().filter(name => not images.has(name))

  // These come back with their next findings. Until then they mustn't keep the room from others.
  @backlog.set_aside_saves(name => {
    not images.has(name) and (step.placed.has(name) or @art.is_due(name))
  })

  @accept_all(@art.look_again(missing), edit images)
}

fn Watcher.accept_all(edit self, take findings: Map<Text, Finding>, edit images: Map<Text, Image>) {
  // A save that was waiting from before a rename is found again under the file's new name.
  @backlog.set_aside_saves(name => @art.is_being_renamed(name))

  for name, finding in take findings { @accept(name, finding, edit images) }
}

fn Watcher.slot_of(self, name: Str) -> Slot? { @layout.images.get(try @art.name_in_map(name)) }

fn Watcher.accept(edit self, name: Str, take finding: Finding, edit images: Map<Text, Image>) {
  // A removed image leaves the map, and no save of it is left waiting to bring it back.
  claim if old finding is :removed {
    not @backlog.changes.saved.has(name)
      and @backlog.changes.removed.has(name) == (@slot_of(name) is not none)
  }

  // No earlier save is left waiting to replace a later one.
  claim if old finding is :saved(image) {
    not @backlog.changes.removed.has(name)
      and if @backlog.changes.saved.get(name) is some(waiting) {
        waiting == image.extent and images.get(name) == image
      }
  }

  claim if old finding is :measured(extent) {
    not @backlog.changes.removed.has(name)
      and @backlog.changes.saved.get(name) == extent
      and not images.has(name)
  }

  // A half-saved file isn't waiting to be shown, and it changes nothing else.
  claim if old finding is :unusable(_) {
    identical(@backlog.changes.removed, old @backlog.changes.removed) and every other: Text {
      @backlog.changes.saved.get(other)
        == if other == name { none } else { (old @backlog.changes).saved.get(other) }
    }
  }

  _ = images.swap_remove(name)
  match take finding {
    :saved(image) => {
      @backlog.forget(name)
      if @output.shows(@layout, @slot_of(name), image) { return }
      @backlog.add_save(name, image.extent)
      images[name] = image
    }
    :measured(extent) => {
      @backlog.forget(name)
      @backlog.add_save(name, extent)
    }
    :removed => {
      @backlog.forget(name)
      if @slot_of(name) is not none { @backlog.add_removal(name) }
    }
    :unusable(problem) => @backlog.note_unusable(name, problem.message())
  }
}

fn Watcher.publish(edit self, take planned: Step, images: Map<Text, Image>, renamed: Int = 0) {
  proved require @layout.allows(planned, @output.acknowledged)
  claim if succeeds { (old planned).comes_out_as(@layout, old @layout) }

  step = @output.publish(@layout, planned, images)
  note: LogLine = if step.starts_sheet() {
    ", on a fresh sheet"
  } else if renamed > 0 {
    ", {renamed} renamed"
  } else {
    ""
  }

  removed = @backlog.changes.removed.size
  Log.line("map {step.layout.number}: {step.placed.size} placed, {removed} removed{note}")

  @backlog.note_published(step)
  @layout = Frozen.of(step.layout)
  @art.follow_map(@layout)
}
