// Reads a recipe's text, which has a step on each line. README.md describes the steps.
import ./color {
  Change, Channel, Factor, Gamma, Knot, Knots, Levels, Mix, Number, Table, Tables, Tone, Weights,
}
import ./geometry { Dimensions, Orientation, Rect, View, max_side }
import ./masks { Mask, Outline, Shape, max_feather }
import ./recipes { Action, Correction, Recipe, Step, is_numbered }

// The recipe is wrong, whatever scan it's used on.
pub data Mistake { line: Int, message: Text }

// The recipe can't be used on a scan of this size, though it can on some other.
pub data Misfit { line: Int, message: Text }

// The words of a line, and how many of them have been read.
type Line { number: Int, words: List<Text>, at: Size = 0 }
  claim @words.size > 0 and every word in @words { word.size > 0 }

// Says that the lines are in order, and all further down than the one numbered `above`.
spec fn go_down_from(above: Int, lines: [Line]) -> Bool {
  every later in 0..lines.size {
    above < lines[later].number and every at in 0..later { lines[at].number < lines[later].number }
  }
}

// Some editors start a new line at these, and would show the rest of a comment as a step.
table HiddenBreak | text: Str  | title: Str {
  vertical_tab    | "\u{b}"    | "a vertical tab (U+000B)"
  form_feed       | "\u{c}"    | "a form feed (U+000C)"
  next_line       | "\u{85}"   | "a next-line mark (U+0085)"
  line            | "\u{2028}" | "a line separator (U+2028)"
  paragraph       | "\u{2029}" | "a paragraph separator (U+2029)"
}

fn check_comment(comment: Str, line: Int) {
  if HiddenBreak.all.first_where(each => comment.contains(each.text)) is some(found) {
    fail Mistake { line, message: "the comment holds {found.title}, which could hide a step" }
  }
}

// Leaves out comments and blank lines. A lone CR ends a line too, or a comment would run on past it
// and swallow the steps below.
fn lines_of(text: Str) -> Deque<Line> {
  claim if succeeds { go_down_from(0, result.items()) }

  var lines = Deque<Line>()
  plain = text.trim_prefix("\u{feff}").replace("\r\n", "\n").replace("\r", "\n")
  for index, line in plain.lines() {
    invariant go_down_from(0, lines.items())
      and every done in lines.items() { done.number <= index }

    (content, rest) = line.cut('#')
    if rest is some(comment) { check_comment(comment, index + 1) }
    words = content.words().map(word => Text(word))
    if not words.is_empty() { lines.push_back(Line { number: index + 1, words }) }
  }

  lines
}

fn Line.peek(self) -> Str? { @words.get(@at) }

fn Line.expected(self, what: Str) -> Mistake {
  found = if @peek() is some(word) { "found '{word}'" } else { "the line ends" }
  Mistake { line: @number, message: "expected {what}, but {found}" }
}

// Reads the next word, as a value that `parse` accepts.
fn Line.next<T: Owned>(edit self, what: Str, parse: fn(Str) -> T?) -> T {
  word = @peek() else fail @expected(what)
  value = parse(word) else fail @expected(what)
  @at += 1
  value
}

// Passes over the next word if it's this one.
fn Line.accept(edit self, word: Str) -> Bool {
  if @peek() != word { return false }
  @at += 1
  true
}

fn Line.finish(self) {
  if @peek() is not none { fail @expected("the end of the line") }
}

fn Line.integer(edit self, what: Str, low: Int, high: Int) -> Int {
  @next("{what} from {low} to {high}", word => {
    number = try word.to_int()
    if low <= number <= high { number } else { none }
  })
}

fn Line.dimensions(edit self) -> Dimensions {
  width = @integer("a width", 1, max_side)
  Dimensions { width, height: @integer("a height", 1, max_side) }
}

fn Line.rect(edit self, lowest: Int) -> Rect {
  left = @integer("a left edge", lowest, max_side)
  top = @integer("a top edge", lowest, max_side)
  Rect { ..@dimensions().rect(), left, top }
}

fn Line.factor(edit self) -> Factor {
  @next(
    "a number from -1000 to 1000 with up to 4 decimals",
    word => Factor.of(try Number.read(word)),
  )
}

fn parse_level(text: Str) -> u8? { u8.of(try text.parse_digits(10)) }

fn parse_knot(word: Str) -> Knot? {
  (input, output) = word.cut(':')
  Knot { input: try parse_level(input), output: try parse_level(try output) }
}

fn Line.knots(edit self) -> Knots {
  var knots = List<Knot>()
  while knots.size < 2 or (@peek() is some(word) and word.has(':')) {
    knot = @next("a point IN:OUT of levels from 0 to 255, with IN above the one before", text => {
      next = try parse_knot(text)
      if knots.last() is some(last) and next.input <= last.input { none } else { next }
    })

    knots.push(knot)
  }

  knots
}

fn Line.levels(edit self) -> Levels {
  black = @integer("a black level", 0, 254)
  Levels { black: u8(black), white: u8(@integer("a white level", black + 1, 255)) }
}

fn Line.gamma(edit self) -> Gamma {
  @next(
    "a gamma from 0.0001 to 1000 with up to 4 decimals",
    word => Gamma.of(try Number.read(word)),
  )
}

// Returns none, and reads nothing, if the line isn't a tone change.
fn Line.tone(edit self) -> Tone? {
  if @accept("brightness") { return :brightness(@integer("a whole number", -255, 255)) }
  if @accept("gain") { return :gain(@factor()) }
  if @accept("contrast") { return :contrast(@factor()) }
  if @accept("gamma") { return :gamma(@gamma()) }
  if @accept("levels") { return :levels(@levels()) }
  if @accept("curve") { return :curve(@knots()) }
  if @accept("invert") { return :invert }
  none
}

fn Line.channel(edit self) -> Channel? {
  if not @accept("on") { return none }
  @next("red, green or blue", word => Channel.from_name(word))
}

fn Line.weights(edit self) -> Weights {
  Weights { red: @factor(), green: @factor(), blue: @factor() }
}

const luma = Weights { red: 0.299, green: 0.587, blue: 0.114 }
const grayscale = Mix { red: luma, green: luma, blue: luma }

// The tables that a recipe defines, by name.
type Catalog = Map<Text, Table>

// Reads `7` as one level, `7*3` as 7 7 7, `7..9` as 7 8 9 and `9..7` as 9 8 7.
fn parse_run(word: Str) -> List<u8>? {
  if word.cut('*') is (level, some(times)) {
    count = try times.parse_digits(10)
    return if 1 <= count <= 256 { List.filled(count, try parse_level(level)) } else { none }
  }

  (start, end) = word.cut_text("..")
  first = Int(try parse_level(start))
  last = Int(try parse_level(end else start))
  List.filled_by((last - first).abs() + 1, i => u8(first + i * (last - first).sign()))
}

// Reads the table that's named next, from this line and as many of the following ones as it needs.
fn read_table(edit lines: Deque<Line>, take heading: Line, edit catalog: Catalog) {
  claim every above: Int {
    if go_down_from(above, (old lines).items()) { go_down_from(above, lines.items()) }
  }

  name = heading.next("a name that no other table has", word => {
    if catalog.has(word) or word == "inside" or word == "outside" { none } else { Text(word) }
  })

  var line = heading, levels = List<u8>(), first_line = line.number
  loop {
    while line.peek() is not none {
      levels.append(line.next("a level from 0 to 255, or a run such as 7*3 or 7..9", parse_run))
    }

    if not (lines.first() is some(next) and next.words[0][0].is_digit()) { break }
    line = lines.pop_front() else panic("there's a next line")
  }

  if levels.size != 256 {
    fail Mistake {
      line: first_line,
      message: "expected 256 levels, but the table has {levels.size}",
    }
  }

  var table: Table = [0; 256]
  for at, level in levels { table[at] = level }
  catalog[name] = table
}

// Sets the tables apart from the steps, since a step may name a table that's defined below it.
fn split_tables(take lines: Deque<Line>) -> (List<Line>, Catalog) {
  proved require go_down_from(0, lines.items())
  claim if succeeds { go_down_from(0, result.0) }

  var steps = List<Line>(), catalog = Catalog()
  while lines.pop_front() is some(next) {
    invariant go_down_from(0, steps) and go_down_from(steps.last()?.number else 0, lines.items())

    var line = next
    if line.accept("table") { read_table(edit lines, line, edit catalog) } else { steps.push(line) }
  }

  (steps, catalog)
}

fn Line.table_in(edit self, catalog: Catalog) -> Table {
  @next("the name of a table", word => copy try catalog.get(word))
}

// One table is for all the channels, and three are for red, green and blue.
fn Line.tables(edit self, catalog: Catalog) -> Tables {
  first = @table_in(catalog)
  if @peek() is none | some("inside" | "outside") {
    return Tables { red: first, green: first, blue: first }
  }

  Tables { red: first, green: @table_in(catalog), blue: @table_in(catalog) }
}

fn Line.change(edit self, catalog: Catalog) -> Change {
  if @accept("lookup") { return :lookup(@tables(catalog)) }
  if @tone() is some(tone) { return :tone(tone, @channel()) }
  if @accept("grayscale") { return :mix(grayscale) }
  if @accept("mix") {
    return :mix(Mix { red: @weights(), green: @weights(), blue: @weights() })
  }

  fail @expected("a step, such as crop, turn, flip, curve or mix")
}

fn Line.shape(edit self) -> Shape {
  outline = @next("rect or ellipse", word => Outline.from_name(word))
  frame = @rect(-max_side)
  feather = if @accept("feather") { @integer("a feather", 0, max_feather) } else { 0 }
  Shape { outline, frame, feather }
}

fn Line.mask(edit self) -> Mask {
  if @accept("inside") { return :inside(@shape()) }
  if @accept("outside") { return :outside(@shape()) }
  if @peek() == "feather" { fail @expected("a mask to soften") }
  :everywhere
}

// Returns none, and reads nothing, if no turn or flip comes next.
fn Line.orientation(edit self) -> Orientation? {
  if @accept("turn") {
    return @next("left, right or half", word => Orientation.from_name("turn_{word}"))
  }

  if not @accept("flip") { return none }
  @next(
    "horizontal, vertical, diagonal or antidiagonal",
    word => Orientation.from_name("flip_{word}"),
  )
}

// `picture` is the size that the steps above have left.
fn Line.action(edit self, picture: Dimensions, catalog: Catalog) -> Action {
  if @orientation() is some(orientation) {
    return :remap(View { crop: picture.rect(), orientation })
  }

  if not @accept("crop") {
    return :correct(Correction { change: @change(catalog), mask: @mask() })
  }

  crop = @rect(0)
  if not @accept("then") { return :remap(View { crop, orientation: :upright }) }
  :remap(View { crop, orientation: @orientation() else fail @expected("turn or flip") })
}

const largest_scan = Dimensions { width: max_side, height: max_side }

// What the lines so far have made. After a misfit, `recipe` only serves to check the lines below.
type Draft {
  recipe: Recipe,
  misfit: Misfit? = none,
  is_size_settled: Bool = false,  // A crop or a `size` line leaves one size, whatever the scan's.
}

// Records that a line doesn't fit the picture, and goes on from the size that it would have left.
fn Draft.skip_misfit(edit self, line: Int, take message: Text, size_left: Dimensions) {
  if @is_size_settled { fail Mistake { line, message } }
  @misfit = Misfit { line, message }
  @recipe = Recipe(size_left)
}

// Checks a `size` line, with which a recipe says what size of picture it was made for.
fn Draft.read_size(edit self, edit line: Line) {
  wanted = line.dimensions()
  line.finish()
  if wanted != @recipe.final_size {
    message = "the recipe is for {wanted}, but the picture is {@recipe.final_size}"
    @skip_misfit(line.number, message, wanted)
  }

  @is_size_settled = true
}

fn Draft.read_step(edit self, edit line: Line, catalog: Catalog) {
  claim if @misfit is none {
    (old @misfit) is none and @recipe.scan_size == old @recipe.scan_size
  }

  claim line.number == old line.number
  claim @recipe.steps == old @recipe.steps
    or @recipe.steps == []
    or (@recipe.steps.last() is some(step)
      and step.lines == [line.number]
      and @recipe.steps == old @recipe.steps + [step])

  action = line.action(@recipe.final_size, catalog)
  line.finish()
  if action is :remap(view) and not view.crop.fits(@recipe.final_size) {
    if not view.crop.fits(largest_scan) {
      fail Mistake { line: line.number, message: "the crop doesn't fit any picture" }
    }

    message = "the crop doesn't fit the picture, which is {@recipe.final_size} at that step"
    @skip_misfit(line.number, message, view.size())
  } else {
    @recipe.add(Step { action, lines: [line.number] })
  }

  if line.words[0] == "crop" { @is_size_settled = true }
}

// Reads to the end before it blames the scan, so that a misfit can't hide a mistake.
pub fn parse(text: Str, scan_size: Dimensions) -> Recipe {
  claim never panics
  claim if succeeds { result.scan_size == scan_size and is_numbered(result.steps) }

  var (lines, catalog) = split_tables(lines_of(text))
  var draft = Draft { recipe: Recipe(scan_size) }
  for at, edit line in lines {
    invariant draft.misfit is not none or draft.recipe.scan_size == scan_size
    invariant go_down_from(0, lines) and is_numbered(draft.recipe.steps)
    invariant every step in draft.recipe.steps, later in at..lines.size {
      step.lines[0] < lines[later].number
    }

    if line.accept("size") {
      draft.read_size(edit line)
    } else {
      draft.read_step(edit line, catalog)
    }
  }

  if draft.misfit is some(misfit) { fail misfit }
  draft.recipe
}
