import ./color { Tone, gray }
import ./geometry { Rect }
import ./masks { Mask, Shape }
import ./recipes { Action }
import ./samples { Choice, MaskChoice, Small, recipe_of, scan_of }

const size = Dimensions { width: 8, height: 6 }

fn shortened(choices: [Choice]) -> List<Step> { shorten(recipe_of(size, choices)).steps }

fn inverting(mask: Mask) -> Action { :correct(Correction { change: :tone(:invert, none), mask }) }

fn rect(left: Int, top: Int, width: Int, height: Int) -> Shape {
  Shape { outline: :rect, frame: Rect { left, top, width, height } }
}

test "geometry is combined and goes first, and a mask goes with it" {
  steps = shortened([
    :tone(:invert, none, :shaped(true, :rect, 2, 1, 3, 1)),
    :lay(:turn_right),
    :crop(2, 2, 1, 4),
  ])
  view = View { crop: Rect { left: 1, top: 0, width: 4, height: 5 }, orientation: :turn_right }
  expect steps == [
    Step { action: :remap(view), lines: [2, 3] },
    Step { action: inverting(:inside(rect(3, 1, 1, 3))), lines: [1] },
  ]
}

test "geometry that cancels out is left out" {
  expect shortened([:lay(:flip_horizontal), :lay(:flip_vertical), :lay(:turn_half)]) == []
}

fn lines_of(choices: [Choice]) -> List<List<Int>> { shortened(choices).map(step => step.lines) }

const dim = Choice.tone(:gain(0.5), none, :everywhere)

test "a lookup keeps the clipping and the rounding between its steps" {
  [step] = shortened([
    :tone(:brightness(100), none, :everywhere),
    dim,
    :lay(:upright),
    :tone(:gain(2), :red, :everywhere),
  ]) else panic("expected one step")
  :correct(lookup) = step.action else panic("expected a correction")
  expect lookup.change.apply(gray(1)) == Pixel { red: 102, green: 51, blue: 51 }
  expect lookup.change.apply(gray(200)) == Pixel { red: 255, green: 128, blue: 128 }
}

test "a mix separates tone changes, and so does another mask" {
  expect lines_of([dim, dim, :mix(1, :everywhere), dim, dim]) == [[1, 2], [3], [4, 5]]
  expect lines_of([:mix(1, :everywhere), :mix(2, :everywhere)]) == [[1], [2]]
  spot = Choice.tone(:gain(2), none, :shaped(true, :ellipse, 1, 1, 4, 3))
  expect lines_of([dim, spot, spot, dim]) == [[1], [2, 3], [4]]
}

test "masks that were drawn on either side of a flip fuse if they cover the same place" {
  left = Choice.tone(:gain(2), none, :shaped(true, :ellipse, 0, 1, 3, 4))
  right = Choice.tone(:gain(2), none, :shaped(true, :ellipse, 5, 1, 3, 4))
  expect lines_of([left, :lay(:flip_horizontal), right]) == [[2], [1, 3]]
  expect lines_of([left, :lay(:flip_horizontal), left]) == [[2], [1], [3]]
}

test "tone changes that cancel out are left out, but not if they clip" {
  spot = Choice.tone(:invert, none, :shaped(true, :rect, 1, 1, 4, 3))
  expect lines_of([dim, spot, spot, dim]) == [[1, 4]]
  expect lines_of([:gentle_tone(2, none, :everywhere), :gentle_tone(3, none, :everywhere)])
    == [[1, 2]]
}

test "a correction that's cropped away is left out, and a mask that fills the crop is dropped" {
  left_half = Choice.crop(1, 1, 5, 1)
  expect lines_of([dim, :mix(1, :shaped(true, :rect, 4, 0, 4, 6)), dim, left_half]) == [[4], [1, 3]]
  expect lines_of([dim, :tone(:invert, none, :shaped(true, :rect, -1, 0, 5, 8)), left_half])
    == [[3], [1, 2]]
}

test "a mix that touches one kept pixel still separates tone changes" {
  expect lines_of([dim, :mix(1, :shaped(true, :rect, 3, 5, 4, 6)), dim, :crop(1, 1, 5, 1)])
    == [[4], [1], [2], [3]]
}

const soft = MaskChoice.soft(true, :ellipse, 1, 1, 5, 3, 1)

fn softly(only: Channel?) -> Choice { :tone(:invert, only, soft) }

test "soft tone changes fuse going down the recipe, until a channel would be changed twice" {
  expect lines_of([softly(:red), softly(:blue), softly(:green)]) == [[1, 2, 3]]
  expect lines_of([softly(:red), softly(:blue), softly(:red), softly(:green)]) == [[1, 2], [3, 4]]
  expect lines_of([softly(none), softly(none)]) == [[1], [2]]
  expect lines_of([softly(:red), :mix(1, soft), softly(:blue)]) == [[1], [2], [3]]
}

test "soft tone changes stay apart if their side, shape or feather differs" {
  other = each(
    MaskChoice.soft(false, :ellipse, 1, 1, 5, 3, 1),
    MaskChoice.soft(true, :rect, 1, 1, 5, 3, 1),
    MaskChoice.soft(true, :ellipse, 1, 1, 4, 2, 2),
    MaskChoice.shaped(true, :ellipse, 1, 1, 6, 4),
  )
  expect lines_of([softly(:red), :tone(:invert, :blue, other)]) == [[1], [2]]
}

test "a soft tone change that does nothing is left out, and neither joins nor separates others" {
  idle = Choice.tone(:gain(1.0001), none, soft)
  expect lines_of([softly(:red), idle]) == [[1]]
  expect lines_of([idle, softly(:red), idle, softly(:blue)]) == [[2, 4]]
  expect lines_of([dim, idle, dim]) == [[1, 3]]
}

test "a tone change that has lost its soft mask fuses like any other, even if it does nothing" {
  all_over = MaskChoice.soft(false, :rect, 8, 0, 1, 1, 5)
  expect lines_of([dim, :tone(:gain(each(1, 2)), none, all_over)]) == [[1, 2]]
  expect lines_of([:tone(:invert, none, all_over), :tone(:invert, none, all_over)]) == []
}

fn on_rect(tone: Tone, left: Int, top: Int) -> Choice {
  :tone(tone, none, :shaped(true, :rect, left, top, 3, 3))
}

test "a repair doesn't go back past one that overlaps it, if that would change a pixel" {
  lighten = on_rect(:brightness(10), 0, 0)
  expect lines_of([lighten, on_rect(:invert, 2, 2), lighten]) == [[1], [2], [3]]
  expect lines_of([lighten, on_rect(:invert, 3, 2), lighten]) == [[1, 3], [2]]
  expect lines_of([lighten, on_rect(:invert, 2, 2), lighten, on_rect(:invert, 5, 0), lighten])
    == [[1], [2], [3, 5], [4]]

  // Nor do two cancel, since the repair in between would be fed other levels.
  negative = on_rect(:invert, 0, 0)
  expect lines_of([negative, on_rect(:gain(2), 2, 2), negative]) == [[1], [2], [3]]
}

test "spots only overlap if they share a pixel that's kept" {
  round = Choice.tone(:gain(2), none, :shaped(true, :ellipse, 0, 0, 4, 4))
  expect lines_of([round, on_rect(:invert, 3, 3), round]) == [[1, 3], [2]]
  expect lines_of([round, on_rect(:invert, 3, 2), round]) == [[1], [2], [3]]

  // These two only share pixels of the top row.
  cap = Choice.tone(:invert, none, :shaped(true, :ellipse, 1, -2, 8, 4))
  dot = Choice.tone(:gain(2), none, :shaped(true, :rect, 0, 0, 2, 3))
  expect lines_of([dot, cap, dot]) == [[1], [2], [3]]
  expect lines_of([dot, cap, dot, :crop(1, 2, 1, 1)]) == [[4], [1, 3], [2]]
}

test "a repair goes back past one that overlaps it, if either order gives the same levels" {
  negative = on_rect(:invert, 0, 0)
  lighten = on_rect(:brightness(10), 0, 0)
  expect lines_of([negative, on_rect(:invert, 2, 2), negative]) == [[2]]
  expect lines_of([negative, on_rect(:brightness(20), 2, 2), lighten]) == [[1, 3], [2]]

  // These differ only where they clip.
  expect lines_of([negative, on_rect(:brightness(-20), 2, 2), lighten]) == [[1], [2], [3]]
}

test "in a fade, overlapping repairs only pass each other if they change different channels" {
  red = Choice.tone(:invert, :red, :shaped(true, :rect, 0, 0, 3, 3))
  expect lines_of([red, softly(:blue), red]) == [[2]]
  expect lines_of([softly(:green), red, softly(:blue)]) == [[1, 3], [2]]

  stain = Choice.tone(:brightness(10), none, :soft(true, :rect, 0, 0, 5, 5, 1))
  in_middle = on_rect(:brightness(20), 1, 1)
  in_fade = on_rect(:brightness(20), 0, 1)
  expect lines_of([in_middle, stain, in_middle]) == [[1, 3], [2]]
  expect lines_of([in_fade, stain, in_fade]) == [[1], [2], [3]]
}

test "repairs that an overlap held apart join once their way is clear" {
  (double, negative) = (on_rect(:gain(2), 2, 2), on_rect(:invert, 0, 0))
  expect lines_of([double, negative, double]) == [[1], [2], [3]]

  // Lines 2 and 4 together make their spot black, which doubling doesn't change.
  expect lines_of([double, negative, double, on_rect(:gain(0), 0, 0)]) == [[1, 3], [2, 4]]
}

test "a repair whose mask fills the kept picture keeps others apart" {
  lighten = on_rect(:brightness(10), 0, 0)
  all_over = Choice.tone(:brightness(10), none, :shaped(true, :rect, 0, 0, 8, 6))
  expect lines_of([lighten, all_over, lighten]) == [[1], [2], [3]]
}

test "an idle repair joins its spot's if it's hard, and never comes between" {
  lighten = on_rect(:brightness(10), 0, 0)
  expect lines_of([lighten, on_rect(:invert, 4, 0), on_rect(:gain(1), 0, 0)]) == [[1, 3], [2]]
  expect lines_of([lighten, on_rect(:gain(1), 1, 1), lighten]) == [[1, 3]]
}

test "the shorter recipe makes the same pixels, with no more work" (
  width: Small,
  height: Small,
  choices: List<Choice>,
  seed: u8,
) {
  recipe = recipe_of(Dimensions { width, height }, choices)
  scan = scan_of(recipe.scan_size, seed)
  long = grids.apply(recipe, scan)
  short = grids.apply(shorten(recipe), scan)
  expect short.grid == long.grid
  expect short.work.moved <= long.work.moved and short.work.toned <= long.work.toned
  expect short.work.mixed <= long.work.mixed and short.work.mask_tests <= long.work.mask_tests
}

// Crowds repairs onto four spots, so that most have one to join and another in their way.
fn crowded(repairs: [(Small, Small, Channel?)]) -> List<Choice> {
  spots = [
    MaskChoice.shaped(true, :rect, 0, 0, 3, 3),
    MaskChoice.shaped(true, :ellipse, 2, 1, 5, 4),
    MaskChoice.shaped(true, :ellipse, 3, 2, 2, 2),
    MaskChoice.soft(true, :rect, 2, 1, 5, 4, 1),
  ]
  repairs.map(((spot, tone, only)) => Choice.gentle_tone(tone, only, spots[spot % 4]))
}

test "overlapping repairs keep their pixels, and shorten all the way" (
  repairs: List<(Small, Small, Channel?)>,
  seed: u8,
) {
  recipe = recipe_of(size, crowded(repairs))
  short = shorten(recipe)
  scan = scan_of(size, seed)
  expect grids.apply(short, scan).grid == grids.apply(recipe, scan).grid
  expect shorten(short).steps == short.steps
}

// Whether a tone change moves any level of a channel. This tries every gray, and uses no tables.
fn alters(change: Change, channel: Channel) -> Bool {
  List.filled_by(256, level => u8(level)).any(level => {
    Pixel { red, green, blue } = change.apply(gray(level))
    [red, green, blue][Int(channel)] != level
  })
}

test "there's nothing left to shorten" (choices: List<Choice>) {
  short = shorten(recipe_of(size, choices))
  expect shorten(short).steps == short.steps
  for at, step in short.steps {
    :correct(correction) = step.action else {
      expect at == 0
      continue
    }

    if at > 0 and short.steps[at - 1].action is :correct(before) {
      expect before.change is :mix(_)
        or correction.change is :mix(_)
        or before.mask != correction.mask
        or (correction.mask.is_soft()
          and Channel.all.any(
            each => alters(before.change, each) and alters(correction.change, each)
          ))
    }
  }
}
