// Writes a recipe as text that the parser reads back: the steps first, and then their tables.
import ./color { Change, Factor, Table, Tone, Weights }
import ./geometry { Dimensions, Rect, View }
import ./masks { Mask, Shape }
import ./parser
import ./recipes { Action, Recipe }

const page_width = 100

// The column at which a step's comment starts, if the step leaves room.
const comment_column = 54

fn rect_text(rect: Rect) -> Text { "{rect.left} {rect.top} {rect.width} {rect.height}" }

fn view_text(view: View, picture: Dimensions) -> Text {
  crop = "crop {rect_text(view.crop)}"
  if view.orientation is :upright { return crop }
  turn = view.orientation.name.replace("_", " ")
  if view.crop == picture.rect() { turn } else { "{crop} then {turn}" }
}

fn factor_text(factor: Factor) -> Text { factor.text().without_trailing_zeros() }

fn weights_text(weights: Weights) -> Text {
  [weights.red, weights.green, weights.blue].map(factor_text).join(" ")
}

fn tone_text(tone: Tone) -> Text {
  match tone {
    :brightness(shift) => "brightness {shift}"
    :gain(factor) => "gain {factor_text(factor)}"
    :contrast(factor) => "contrast {factor_text(factor)}"
    :gamma(gamma) => "gamma {factor_text(gamma)}"
    :levels(levels) => "levels {levels.black} {levels.white}"
    :curve(knots) => "curve " + knots.map(knot => "{knot.input}:{knot.output}").join(" ")
    :invert => "invert"
  }
}

// The tables that the steps so far have used. Equal tables share a name.
type Names = Map<Table, Text>

fn name_of(table: Table, edit names: Names) -> Text {
  unused = "t{names.size + 1}"
  names.get_or_insert(table, unused)
}

fn change_text(change: Change, edit names: Names) -> Text {
  match change {
    :tone(tone, none) => tone_text(tone)
    :tone(tone, some(channel)) => "{tone_text(tone)} on {channel.name}"
    :lookup(tables) if tables.red == tables.green and tables.red == tables.blue =>
      "lookup {name_of(tables.red, edit names)}"
    :lookup(tables) => "lookup "
      + [tables.red, tables.green, tables.blue].map(table => name_of(table, edit names)).join(" ")
    :mix(mix) => "mix " + [mix.red, mix.green, mix.blue].map(weights_text).join("  ")
  }
}

fn shape_text(shape: Shape) -> Text {
  hard = "{shape.outline.name} {rect_text(shape.frame)}"
  if shape.feather == 0 { hard } else { "{hard} feather {shape.feather}" }
}

fn mask_text(mask: Mask) -> Text {
  match mask {
    :everywhere => ""
    :nowhere => panic("neither the parser nor the optimizer leaves a mask of nothing")
    :inside(shape) => " inside {shape_text(shape)}"
    :outside(shape) => " outside {shape_text(shape)}"
  }
}

fn action_text(action: Action, picture: Dimensions, edit names: Names) -> Text {
  match action {
    :remap(view) => view_text(view, picture)
    :correct(correction) => change_text(correction.change, edit names) + mask_text(correction.mask)
  }
}

// How many of the first numbers go up by `step` from one to the next.
fn run_length(numbers: [Int], step: Int) -> Int {
  var length = 1
  while length < numbers.size and numbers[length] - numbers[length - 1] == step { length += 1 }
  length
}

// Gives "line 4" or "lines 2-5, 9".
pub fn lines_text(lines: [Int]) -> Text {
  var parts = List<Text>(), rest = lines
  while not rest.is_empty() {
    length = run_length(rest, 1)
    parts.push(if length == 1 { "{rest[0]}" } else { "{rest[0]}-{rest[length - 1]}" })
    rest = rest[length..]
  }

  "{if lines.size == 1 { "line" } else { "lines" }} {parts.join(", ")}"
}

// One word for as many of the first levels as it can stand for, and how many that is.
fn first_run(levels: [Int]) -> (Text, Int) {
  repeats = run_length(levels, 0)
  if repeats > 1 { return ("{levels[0]}*{repeats}", repeats) }
  length = max(run_length(levels, 1), run_length(levels, -1))
  if length > 1 { ("{levels[0]}..{levels[length - 1]}", length) } else { ("{levels[0]}", 1) }
}

fn table_text(name: Str, table: Table) -> Text {
  levels = table.map(level => Int(level))
  var text = "", line = "table {name}", at = 0
  while at < levels.size {
    (word, length) = first_run(levels[at..])
    if line.size + 1 + word.size > page_width { text.add(replace(edit line, " ") + "\n") }
    line.add(" {word}")
    at += length
  }

  "{text}{line}\n"
}

pub fn print(recipe: Recipe) -> Text {
  var picture = recipe.scan_size, names = Names()
  var text = "size {picture.width} {picture.height}\n"
  for step in recipe.steps {
    words = action_text(step.action, picture, edit names)
    text.add("{words.pad_end(comment_column)}  # {lines_text(step.lines)}\n")
    if step.action is :remap(view) { picture = view.size() }
  }

  if not names.is_empty() { text.add("\n") }
  for table, name in names { text.add(table_text(name, table)) }

  // The proofs stop at the Recipe, so this makes sure that the text means the same.
  if not reads_as(text, recipe) { panic("a printed recipe reads back as the same steps") }
  text
}

fn reads_as(text: Str, recipe: Recipe) -> Bool {
  read_back = parser.parse(text, recipe.scan_size) catch _ { return false }
  read_back.steps.map(step => step.action) == recipe.steps.map(step => step.action)
}
