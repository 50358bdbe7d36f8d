// Sets a recipe beside its shorter version, and the work that each one did.
import printf
import unicode
import ./geometry { Dimensions }
import ./grids { Work }
import ./optimizer
import ./printer
import ./recipes { Recipe }

pub type Versions { pub readonly original: Recipe, pub readonly shorter: Recipe }
  // So all that's proved of `shorten` holds for the recipe that's printed.
  claim @shorter == optimizer.shorten(@original)

pub fn Versions.new(take original: Recipe) -> Versions {
  Versions { shorter: optimizer.shorten(original), original }
}

// The lines of the original's geometry, or of its corrections, that no shorter step came from.
fn Versions.left_out(self, is_geometry: Bool) -> List<Int> {
  claim every line: Int {
    result.has(line)
      == ((any step in @original.steps {
        (step.action is :remap(_)) == is_geometry and step.lines.has(line)
      }) and every step in @shorter.steps { not step.lines.has(line) })
  }

  kept = Set.of(@shorter.steps.flat_map(step => step.lines))
  @original.steps.flat_map(step => step.lines.filter(line => {
    (step.action is :remap(_)) == is_geometry and not kept.has(line)
  }))
}

fn note(reason: Str, lines: [Int]) -> Text {
  if lines.is_empty() { "" } else { "# Left out, {reason}: {printer.lines_text(lines)}.\n" }
}

// The shorter recipe, under comments that say what became of the original.
pub fn Versions.listing(self) -> Text {
  var text = "# Shortened from {@original.steps.size.with_noun("step", "steps")} to {@shorter.steps.size.with_commas()}.\n"
  text.add(note("with no effect on the result", @left_out(is_geometry: false)))

  // Geometry that cancels may still have had an effect, on the masks that were drawn in between.
  text.add(note("as geometry that cancels once any masks are moved", @left_out(is_geometry: true)))
  text + printer.print(@shorter)
}

// What one version of a recipe took, on one scan or on several.
pub data Cost { steps: Int = 0, work: Work = Work {}, time: Duration = 0s }

pub data Costs { original: Cost = Cost {}, shorter: Cost = Cost {} }

fn Cost.add(edit self, other: Cost) {
  @steps += other.steps
  @work.add(other.work)
  @time += other.time
}

pub fn Costs.add(edit self, other: Costs) {
  @original.add(other.original)
  @shorter.add(other.shorter)
}

// It's rounded toward zero, so that 100% means that nothing is left.
fn saving(original: Int, shorter: Int) -> Text {
  if original == 0 { "-" } else { "{i128(original - shorter) * 100 / original}%" }
}

fn Costs.row(self, title: Str, measure: fn(Cost) -> Int) -> List<Text> {
  original = measure(@original)
  shorter = measure(@shorter)
  ["  {title}", original.with_commas(), shorter.with_commas(), saving(original, shorter)]
}

pub fn Costs.table(self) -> Text {
  rows: List<List<Text>> = [
    ["", "original", "shorter", "saved"],
    @row("steps", cost => cost.steps),
    @row("pixels moved", cost => cost.work.moved),
    @row("pixels toned", cost => cost.work.toned),
    @row("pixels mixed", cost => cost.work.mixed),
    @row("mask tests", cost => cost.work.mask_tests),
    @row("all work", cost => cost.work.total()),
    @row("microseconds", cost => cost.time.micros()),
  ]
  unicode.format_table(rows, [:left, :right, :right, :right])
}

// Lays out what `compare` prints, a piece at a time, so that each can be shown when it's ready.
pub type AlbumReport {
  scan_count: Int,
  compared: Int = 0,
  total: Costs = Costs {},
  listed_sizes: Set<Dimensions> = Set(),
}

pub fn AlbumReport.new(scan_count: Int) -> AlbumReport { AlbumReport { scan_count } }

// What goes above a scan's results, which includes the shorter recipe for the first of its size.
pub fn AlbumReport.begin_scan(edit self, versions: Versions) -> Text {
  gap = if @compared == 0 { "" } else { "\n" }
  is_new_size = @listed_sizes.add(versions.original.scan_size)
  if is_new_size { "{gap}{versions.listing()}\n" } else { gap }
}

// Adds a scan to the total, and returns its results.
pub fn AlbumReport.end_scan(edit self, name: Str, final_size: Dimensions, costs: Costs) -> Text {
  @compared += 1
  @total.add(costs)
  safe_name = printf.replace_control_chars(name)
  "{safe_name}: both recipes make the same {final_size} pixels\n{costs.table()}"
}

// There's only a total if several scans were compared.
pub fn AlbumReport.summary(self) -> Text? {
  if @compared <= 1 { return none }
  "\nTotal for {@compared} of {@scan_count} scans\n{@total.table()}"
}
