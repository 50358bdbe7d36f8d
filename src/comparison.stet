// Sets a recipe beside its shorter version, and the work that each one did.
import unicode
import ./grids { Work }
import ./optimizer
import ./printer
import ./recipes { Recipe }

pub type Versions { pub readonly original: Recipe, pub readonly shorter: Recipe }

pub fn Versions.new(take original: Recipe) -> Versions {
  Versions { shorter: optimizer.shorten(original), original }
}

// The original's lines that no step of the shorter recipe came from.
fn Versions.left_out(self) -> List<Int> {
  claim every line: Int {
    result.has(line) == (is_named(@original, line) and not is_named(@shorter, line))
  }

  kept = Set.of(@shorter.steps.flat_map(step => step.lines))
  @original.steps.flat_map(step => step.lines.filter(line => not kept.has(line)))
}

spec fn is_named(recipe: Recipe, line: Int) -> Bool {
  any step in recipe.steps { step.lines.has(line) }
}

// The shorter recipe, under comments that say what became of the original.
pub fn Versions.listing(self) -> Text {
  var text = "# Shortened from {@original.steps.size.with_noun("step", "steps")} to {@shorter.steps.size.with_commas()}.\n"
  left_out = @left_out()
  if not left_out.is_empty() {
    text.add("# Left out, with no effect on the result: {printer.lines_text(left_out)}.\n")
  }

  text + printer.print(@shorter)
}

// What one version of a recipe took, on one scan or on several.
pub data Cost { steps: Int = 0, work: Work = Work {}, time: Duration = 0s }

pub data Costs { original: Cost = Cost {}, shorter: Cost = Cost {} }

fn Cost.add(edit self, other: Cost) {
  @steps += other.steps
  @work.moved += other.work.moved
  @work.toned += other.work.toned
  @work.mixed += other.work.mixed
  @work.mask_tests += other.work.mask_tests
  @time += other.time
}

pub fn Costs.add(edit self, other: Costs) {
  @original.add(other.original)
  @shorter.add(other.shorter)
}

// It's rounded toward zero, so that 100% means that nothing is left.
fn saving(original: Int, shorter: Int) -> Text {
  if original == 0 { "-" } else { "{i128(original - shorter) * 100 / original}%" }
}

fn Costs.row(self, title: Str, measure: fn(Cost) -> Int) -> List<Text> {
  original = measure(@original)
  shorter = measure(@shorter)
  ["  {title}", original.with_commas(), shorter.with_commas(), saving(original, shorter)]
}

pub fn Costs.table(self) -> Text {
  rows: List<List<Text>> = [
    ["", "original", "shorter", "saved"],
    @row("steps", cost => cost.steps),
    @row("pixels moved", cost => cost.work.moved),
    @row("pixels toned", cost => cost.work.toned),
    @row("pixels mixed", cost => cost.work.mixed),
    @row("mask tests", cost => cost.work.mask_tests),
    @row("all work", cost => cost.work.total()),
    @row("microseconds", cost => cost.time.micros()),
  ]
  unicode.format_table(rows, [:left, :right, :right, :right])
}
