import ./color { Channel, gray }
import ./geometry { Rect }
import ./masks { Mask, Shape }
import ./parser
import ./recipes { Action }
import ./samples { Choice, Small, inside, recipe_of, scan_of }

const size = Dimensions { width: 8, height: 6 }

fn shortened(lines: [Str]) -> List<Step> { shorten(parser.parse(lines.join("\n"), size)).steps }

// The lines that each step of the shorter recipe came from.
fn lines_of(lines: [Str]) -> List<List<Int>> { shortened(lines).map(step => step.lines) }

fn inverting(mask: Mask) -> Action { :correct(Correction { change: :tone(:invert, none), mask }) }

fn rect(left: Int, top: Int, width: Int, height: Int) -> Shape {
  Shape { outline: :rect, frame: Rect { left, top, width, height } }
}

test "geometry is combined and goes first, and a mask goes with it" {
  steps = shortened(["invert inside rect 2 1 3 1", "turn right", "crop 1 1 5 4"])
  view = View { crop: Rect { left: 1, top: 0, width: 4, height: 5 }, orientation: :turn_right }
  expect steps == [
    Step { action: :remap(view), lines: [2, 3] },
    Step { action: inverting(:inside(rect(3, 1, 1, 3))), lines: [1] },
  ]
}

test "geometry that cancels out is left out" {
  expect shortened(["flip horizontal", "flip vertical", "turn half"]) == []
}

const dim = "gain 0.5"
const keep_left_half = "crop 0 0 4 6"
const mix = "mix 0.3 0 -0.2  0 0.5 0  1 0 0.1234"

test "a lookup keeps the clipping and the rounding between its steps" {
  steps = shortened(["brightness 100", dim, "crop 0 0 8 6", "gain 2 on red"])
  [step] = steps else panic("expected one step")
  :correct(lookup) = step.action else panic("expected a correction")
  expect lookup.change.apply(gray(1)) == Pixel { red: 102, green: 51, blue: 51 }
  expect lookup.change.apply(gray(200)) == Pixel { red: 255, green: 128, blue: 128 }
}

test "a mix separates tone changes, and so does another mask" {
  expect lines_of([dim, dim, mix, dim, dim]) == [[1, 2], [3], [4, 5]]
  expect lines_of([mix, "mix 0.3 0.9 -0.2  0 0.5 0  1 0 0.1234"]) == [[1], [2]]
  spot = "gain 2 inside ellipse 1 1 4 3"
  expect lines_of([dim, spot, spot, dim]) == [[1], [2, 3], [4]]
}

test "masks that were drawn on either side of a flip fuse if they cover the same place" {
  left = "gain 2 inside ellipse 0 1 3 4"
  right = "gain 2 inside ellipse 5 1 3 4"
  expect lines_of([left, "flip horizontal", right]) == [[2], [1, 3]]
  expect lines_of([left, "flip horizontal", left]) == [[2], [1], [3]]
}

test "tone changes that cancel out are left out, but not if they clip" {
  spot = "invert inside rect 1 1 4 3"
  expect lines_of([dim, spot, spot, dim]) == [[1, 4]]
  expect lines_of(["brightness 40", "brightness -40"]) == [[1, 2]]
}

test "a correction that's cropped away is left out, and a mask that fills the crop is dropped" {
  expect lines_of([dim, "{mix} inside rect 4 0 4 6", dim, keep_left_half]) == [[4], [1, 3]]
  expect lines_of([dim, "invert inside rect -1 0 5 8", keep_left_half]) == [[3], [1, 2]]
}

test "a mix that touches one kept pixel still separates tone changes" {
  expect lines_of([dim, "{mix} inside rect 3 5 4 6", dim, keep_left_half]) == [[4], [1], [2], [3]]
}

const soft = "inside ellipse 1 1 6 4 feather 1"
const soft_red = "invert on red {soft}"
const soft_green = "invert on green {soft}"
const soft_blue = "invert on blue {soft}"

test "soft tone changes fuse going down the recipe, until a channel would be changed twice" {
  expect lines_of([soft_red, soft_blue, soft_green]) == [[1, 2, 3]]
  expect lines_of([soft_red, soft_blue, soft_red, soft_green]) == [[1, 2], [3, 4]]
  expect lines_of(["invert {soft}", "invert {soft}"]) == [[1], [2]]
  expect lines_of([soft_red, "{mix} {soft}", soft_blue]) == [[1], [2], [3]]
}

test "soft tone changes stay apart if their side, shape or feather differs" {
  other = each(
    "outside ellipse 1 1 6 4 feather 1",
    "inside rect 1 1 6 4 feather 1",
    "inside ellipse 1 1 6 4 feather 2",
    "inside ellipse 1 1 6 4",
  )
  expect lines_of([soft_red, "invert on blue {other}"]) == [[1], [2]]
}

test "a soft tone change that does nothing is left out, and neither joins nor separates others" {
  idle = "gain 1.0001 {soft}"
  expect lines_of([soft_red, idle]) == [[1]]
  expect lines_of([idle, soft_red, idle, soft_blue]) == [[2, 4]]
  expect lines_of([dim, idle, dim]) == [[1, 3]]
}

test "a tone change that has lost its soft mask fuses like any other, even if it does nothing" {
  all_over = "outside rect 8 0 6 6 feather 5"
  expect lines_of([dim, "gain {each(1, 2)} {all_over}"]) == [[1, 2]]
  expect lines_of(["invert {all_over}", "invert {all_over}"]) == []
}

const lighten = "brightness 10 inside rect 0 0 3 3"
const negative = "invert inside rect 0 0 3 3"

test "a repair doesn't go back past one that overlaps it, if that would change a pixel" {
  overlapping = "invert inside rect 2 2 3 3"
  expect lines_of([lighten, overlapping, lighten]) == [[1], [2], [3]]
  expect lines_of([lighten, "invert inside rect 3 2 3 3", lighten]) == [[1, 3], [2]]
  expect lines_of([lighten, overlapping, lighten, "invert inside rect 5 0 3 3", lighten])
    == [[1], [2], [3, 5], [4]]

  // Nor do two cancel, since the repair in between would be fed other levels.
  expect lines_of([negative, "gain 2 inside rect 2 2 3 3", negative]) == [[1], [2], [3]]
}

test "spots only overlap if they share a pixel that's kept" {
  round = "gain 2 inside ellipse 0 0 4 4"
  expect lines_of([round, "invert inside rect 3 3 3 3", round]) == [[1, 3], [2]]
  expect lines_of([round, "invert inside rect 3 2 3 3", round]) == [[1], [2], [3]]

  // These two only share pixels of the top row.
  cap = "invert inside ellipse 1 -2 8 4"
  dot = "gain 2 inside rect 0 0 2 3"
  expect lines_of([dot, cap, dot]) == [[1], [2], [3]]
  expect lines_of([dot, cap, dot, "crop 0 1 8 5"]) == [[4], [1, 3], [2]]
}

test "a repair goes back past one that overlaps it, if either order gives the same levels" {
  expect lines_of([negative, "invert inside rect 2 2 3 3", negative]) == [[2]]
  expect lines_of([negative, "brightness 20 inside rect 2 2 3 3", lighten]) == [[1, 3], [2]]

  // These differ only where they clip.
  expect lines_of([negative, "brightness -20 inside rect 2 2 3 3", lighten]) == [[1], [2], [3]]
}

test "in a fade, overlapping repairs only pass each other if they change different channels" {
  red = "invert on red inside rect 0 0 3 3"
  expect lines_of([red, soft_blue, red]) == [[2]]
  expect lines_of([soft_green, red, soft_blue]) == [[1, 3], [2]]

  stain = "brightness 10 inside rect 0 0 6 6 feather 1"
  in_middle = "brightness 20 inside rect 1 1 3 3"
  in_fade = "brightness 20 inside rect 0 1 3 3"
  expect lines_of([in_middle, stain, in_middle]) == [[1, 3], [2]]
  expect lines_of([in_fade, stain, in_fade]) == [[1], [2], [3]]
}

test "repairs that an overlap held apart join once their way is clear" {
  double = "gain 2 inside rect 2 2 3 3"
  expect lines_of([double, negative, double]) == [[1], [2], [3]]

  // Lines 2 and 4 together make their spot black, which doubling doesn't change.
  expect lines_of([double, negative, double, "gain 0 inside rect 0 0 3 3"]) == [[1, 3], [2, 4]]
}

test "a repair whose mask fills the kept picture keeps others apart" {
  all_over = "brightness 10 inside rect 0 0 8 6"
  expect lines_of([lighten, all_over, lighten]) == [[1], [2], [3]]
}

test "an idle repair joins its spot's if it's hard, and never comes between" {
  expect lines_of([lighten, "invert inside rect 4 0 3 3", "gain 1 inside rect 0 0 3 3"])
    == [[1, 3], [2]]
  expect lines_of([lighten, "gain 1 inside rect 1 1 3 3", lighten]) == [[1, 3]]
}

test "the shorter recipe makes the same pixels, with no more work" (
  width: Small,
  height: Small,
  choices: List<Choice>,
  seed: u8,
) {
  recipe = recipe_of(Dimensions { width, height }, choices)
  scan = scan_of(recipe.scan_size, seed)
  long = grids.apply(recipe, scan)
  short = grids.apply(shorten(recipe), scan)
  expect short.grid == long.grid
  expect short.work.moved <= long.work.moved and short.work.toned <= long.work.toned
  expect short.work.mixed <= long.work.mixed and short.work.mask_tests <= long.work.mask_tests
}

// Crowds repairs onto four spots, so that most have one to join and another in their way.
fn crowded(repairs: [(Small, Small, Channel?)]) -> List<Choice> {
  spots = [
    inside(:rect, 0, 0, 3, 3),
    inside(:ellipse, 2, 1, 5, 4),
    inside(:ellipse, 3, 2, 2, 2),
    inside(:rect, 2, 1, 6, 5, feather: 1),
  ]
  repairs.map(((spot, tone, only)) => Choice.gentle_tone(tone, only, spots[spot % 4]))
}

test "overlapping repairs keep their pixels, and shorten all the way" (
  repairs: List<(Small, Small, Channel?)>,
  seed: u8,
) {
  recipe = recipe_of(size, crowded(repairs))
  short = shorten(recipe)
  scan = scan_of(size, seed)
  expect grids.apply(short, scan).grid == grids.apply(recipe, scan).grid
  expect shorten(short).steps == short.steps
}

// Whether a tone change moves any level of a channel. This tries every gray, and uses no tables.
fn alters(change: Change, channel: Channel) -> Bool {
  List.filled_by(256, level => u8(level)).any(level => {
    Pixel { red, green, blue } = change.apply(gray(level))
    [red, green, blue][Int(channel)] != level
  })
}

test "there's nothing left to shorten" (choices: List<Choice>) {
  short = shorten(recipe_of(size, choices))
  expect shorten(short).steps == short.steps
  for at, step in short.steps {
    :correct(correction) = step.action else {
      expect at == 0
      continue
    }

    if at > 0 and short.steps[at - 1].action is :correct(before) {
      expect before.change is :mix(_)
        or correction.change is :mix(_)
        or before.mask != correction.mask
        or (correction.mask.is_soft()
          and Channel.all.any(
            each => alters(before.change, each) and alters(correction.change, each)
          ))
    }
  }
}
