// Reads a recipe's text, which has a step on each line. README.md describes the steps.
import ./color { Change, Channel, Factor, Gamma, Knot, Knots, Levels, Mix, Number, Tone, Weights }
import ./geometry { Dimensions, Orientation, Rect, View, max_side }
import ./masks { Mask, Outline, Shape }
import ./recipes { Action, Correction, Recipe, Step }

// The recipe is wrong, whatever scan it's used on.
pub data Mistake { line: Int, message: Text }

// The recipe can't be used on a scan of this size.
pub data Misfit { line: Int, message: Text }

// The words of a line, and how many of them have been read.
type Line { number: Int, words: List<Text>, at: Size = 0 }

// Leaves out comments and blank lines.
fn lines_of(text: Str) -> List<Line> {
  var lines = List<Line>()
  for index, line in text.trim_prefix("\u{feff}").lines() {
    words = line.cut('#').0.words().map(word => Text(word))
    if not words.is_empty() { lines.push(Line { number: index + 1, words }) }
  }

  lines
}

fn Line.peek(self) -> Str? { @words.get(@at) }

fn Line.expected(self, what: Str) -> Mistake {
  found = if @peek() is some(word) { "found '{word}'" } else { "the line ends" }
  Mistake { line: @number, message: "expected {what}, but {found}" }
}

// Reads the next word, as a value that `parse` accepts.
fn Line.next<T: Owned>(edit self, what: Str, parse: fn(Str) -> T?) -> T {
  word = @peek() else fail @expected(what)
  value = parse(word) else fail @expected(what)
  @at += 1
  value
}

// Passes over the next word if it's this one.
fn Line.accept(edit self, word: Str) -> Bool {
  if @peek() != word { return false }
  @at += 1
  true
}

fn Line.finish(self) {
  if @peek() is not none { fail @expected("the end of the line") }
}

fn Line.integer(edit self, what: Str, low: Int, high: Int) -> Int {
  @next("{what} from {low} to {high}", word => {
    number = try word.to_int()
    if low <= number <= high { number } else { none }
  })
}

fn Line.dimensions(edit self) -> Dimensions {
  width = @integer("a width", 1, max_side)
  Dimensions { width, height: @integer("a height", 1, max_side) }
}

fn Line.rect(edit self, lowest: Int) -> Rect {
  left = @integer("a left edge", lowest, max_side)
  top = @integer("a top edge", lowest, max_side)
  Rect { ..@dimensions().rect(), left, top }
}

fn Line.factor(edit self) -> Factor {
  @next(
    "a number from -1000 to 1000 with up to 4 decimals",
    word => Factor.of(try Number.read(word)),
  )
}

fn parse_level(text: Str) -> u8? { u8.of(try text.parse_digits(10)) }

fn parse_knot(word: Str) -> Knot? {
  (input, output) = word.cut(':')
  Knot { input: try parse_level(input), output: try parse_level(try output) }
}

fn Line.knots(edit self) -> Knots {
  var knots = List<Knot>()
  while knots.size < 2 or (@peek() is some(word) and word.has(':')) {
    knot = @next("a point IN:OUT of levels from 0 to 255, with IN above the one before", text => {
      next = try parse_knot(text)
      if knots.last() is some(last) and next.input <= last.input { none } else { next }
    })

    knots.push(knot)
  }

  knots
}

fn Line.levels(edit self) -> Levels {
  black = @integer("a black level", 0, 254)
  Levels { black: u8(black), white: u8(@integer("a white level", black + 1, 255)) }
}

fn Line.gamma(edit self) -> Gamma {
  @next(
    "a gamma from 0.0001 to 1000 with up to 4 decimals",
    word => Gamma.of(try Number.read(word)),
  )
}

// Returns none, and reads nothing, if the line isn't a tone change.
fn Line.tone(edit self) -> Tone? {
  if @accept("brightness") { return :brightness(@integer("a whole number", -255, 255)) }
  if @accept("gain") { return :gain(@factor()) }
  if @accept("contrast") { return :contrast(@factor()) }
  if @accept("gamma") { return :gamma(@gamma()) }
  if @accept("levels") { return :levels(@levels()) }
  if @accept("curve") { return :curve(@knots()) }
  if @accept("invert") { return :invert }
  none
}

fn Line.channel(edit self) -> Channel? {
  if not @accept("on") { return none }
  @next("red, green or blue", word => Channel.from_name(word))
}

fn Line.weights(edit self) -> Weights {
  Weights { red: @factor(), green: @factor(), blue: @factor() }
}

const luma = Weights { red: 0.299, green: 0.587, blue: 0.114 }
const grayscale = Mix { red: luma, green: luma, blue: luma }

fn Line.change(edit self) -> Change {
  if @tone() is some(tone) { return :tone(tone, @channel()) }
  if @accept("grayscale") { return :mix(grayscale) }
  if @accept("mix") {
    return :mix(Mix { red: @weights(), green: @weights(), blue: @weights() })
  }

  fail @expected("a step, such as crop, turn, flip, curve or mix")
}

fn Line.shape(edit self) -> Shape {
  outline = @next("rect or ellipse", word => Outline.from_name(word))
  Shape { outline, frame: @rect(-max_side) }
}

fn Line.mask(edit self) -> Mask {
  if @accept("inside") { return :inside(@shape()) }
  if @accept("outside") { return :outside(@shape()) }
  :everywhere
}

// Returns none, and reads nothing, if no turn or flip comes next.
fn Line.orientation(edit self) -> Orientation? {
  if @accept("turn") {
    return @next("left, right or half", word => Orientation.from_name("turn_{word}"))
  }

  if not @accept("flip") { return none }
  @next(
    "horizontal, vertical, diagonal or antidiagonal",
    word => Orientation.from_name("flip_{word}"),
  )
}

// `picture` is the size that the steps above have left.
fn Line.action(edit self, picture: Dimensions) -> Action {
  if @orientation() is some(orientation) {
    return :remap(View { crop: picture.rect(), orientation })
  }

  if not @accept("crop") {
    return :correct(Correction { change: @change(), mask: @mask() })
  }

  crop = @rect(0)
  if not @accept("then") { return :remap(View { crop, orientation: :upright }) }
  :remap(View { crop, orientation: @orientation() else fail @expected("turn or flip") })
}

pub fn parse(text: Str, scan_size: Dimensions) -> Recipe {
  var recipe = Recipe(scan_size), lines = lines_of(text)
  for edit line in lines {
    action = line.action(recipe.final_size)
    line.finish()
    if not recipe.has_room_for(action) {
      message = "the crop doesn't fit the picture, which is {recipe.final_size} at that step"
      fail Misfit { line: line.number, message }
    }

    recipe.add(Step { action, lines: [line.number] })
  }

  recipe
}
