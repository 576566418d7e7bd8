// Tries the waiting images on a fresh sheet, one at a time. Each try costs as much as packing the
// whole sheet, so the work is done a little at a time, and a failure is remembered.
import ./cells { cell_extent }
import ./geometry { Extent }
import ./layout { Layout }

// Packing goes by the sizes of cells alone, so this is all that matters about an image.
data Sizes { shown: Extent?, saved: Extent }

// How a search went.
pub data Search {
  found: Text? = none,
  refused: Set<Text> = Set(),  // The images that don't fit.
  untried: Set<Text> = Set(),  // Those that there was no time for.
}

pub type Trials {
  time_limit: Duration,
  // How many of the sheet's images there were of each kind. Failures only hold until this changes.
  company: Map<Sizes, Int> = Map(),
  // The number of the latest try of each kind of image that has failed.
  failures: Map<Sizes, Int> = Map(),
  tries: Int = 0,
  first_valid_try: Int = 1,
}

// A search makes one try in each of its two orders, and then goes on until it has taken that long.
pub fn Trials.new(time_limit: Duration) -> Trials { Trials { time_limit } }

// Looks for one of the hopefuls that `fits` a fresh sheet, beside the layout's images and the saved
// versions of the `ungrown` ones. Those that are `queued` get the first half of the time, in that
// order, so that later saves can neither keep them from being tried nor be held up by a crowd of
// them.
pub fn Trials.search(
  edit self,
  layout: Layout,
  ungrown: Map<Text, Extent>,
  hopefuls: [(Text, Extent)],
  queued: [(Text, Extent)],
  fits: fn(Str, Extent) -> Bool,
) -> Search {
  if hopefuls.is_empty() { return Search {} }
  @note_company(layout, ungrown)
  kinds = Set.of(hopefuls.map(((name, extent)) => sizes_of(layout, name, extent)))
  @failures.retain((kind, _) => kinds.has(kind))

  // The latest saves go first, and then whatever was tried longest ago. So every image is
  // tried, even if the sheet changes after each search.
  by_age = hopefuls.reversed()
    .sorted_by(((name, extent)) => @failures.get(sizes_of(layout, name, extent)) else 0)
  began = Clock.monotonic()
  first = @try_in_order(layout, queued, began + @time_limit / 2, fits)
  if first.found is not none { return first }
  var second = @try_in_order(layout, by_age, began + @time_limit, fits)
  second.refused.add_all(first.refused)
  second
}

fn Trials.try_in_order(
  edit self,
  layout: Layout,
  hopefuls: [(Text, Extent)],
  deadline: MonotonicTime,
  fits: fn(Str, Extent) -> Bool,
) -> Search {
  var search = Search {}, has_time = true
  for (name, extent) in hopefuls {
    kind = sizes_of(layout, name, extent)
    if @failures.get(kind) is some(number) and number >= @first_valid_try {
      search.refused.add(name)
      continue
    }

    if not has_time {
      search.untried.add(name)
      continue
    }

    if fits(name, extent) { return Search { ..search, found: name } }
    search.refused.add(name)
    @tries += 1
    @failures[kind] = @tries
    has_time = Clock.monotonic() < deadline
  }

  search
}

fn Trials.note_company(edit self, layout: Layout, ungrown: Map<Text, Extent>) {
  var company = Map<Sizes, Int>()
  for name, slot in layout.images {
    company.increment(sizes_of(layout, name, ungrown.get(name) else slot.image.extent()))
  }

  if company != @company { @first_valid_try = @tries + 1 }
  @company = company
}

fn sizes_of(layout: Layout, name: Str, saved: Extent) -> Sizes {
  Sizes { shown: layout.images.get(name)?.cell.extent(), saved: cell_extent(saved, layout.margin) }
}
