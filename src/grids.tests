import ./color { Channel, Mix, Tone, Weights, gray }
import ./geometry { Rect }
import ./masks { Shape }
import ./recipes { Action }

// The levels are 0, 1, 2 and 3 in the top row, and 10 more in each row below.
fn ramp() -> Grid {
  Grid.filled_by(Dimensions { width: 4, height: 3 }, (x, y) => gray(u8(10 * y + x)))
}

fn outcome_of(actions: [Action]) -> Outcome {
  var recipe = Recipe(ramp().size)
  for action in actions { recipe.add(Step { action, lines: [] }) }
  apply(recipe, ramp())
}

fn reds(grid: Grid) -> List<List<u8>> { grid.rows.map(row => row.map(pixel => pixel.red)) }

const corner = Shape { outline: :rect, frame: Rect { left: -1, top: -1, width: 3, height: 2 } }

test "an empty recipe does nothing" {
  expect outcome_of([]) == Outcome { grid: ramp(), work: Work {} }
}

test "a mask is placed on the picture as it is at that step" {
  outcome = outcome_of([
    :correct(Correction { change: :tone(:brightness(100), none), mask: :inside(corner) }),
    :remap(View { crop: Rect { left: 1, top: 0, width: 3, height: 2 }, orientation: :turn_right }),
    :correct(Correction { change: :tone(:gain(2), none), mask: :outside(corner) }),
  ])
  expect reds(outcome.grid) == [[11, 101], [24, 4], [26, 6]]
  expect outcome.work == Work { moved: 6, toned: 2 + 4, mask_tests: 2 + 6 }
}

test "mixing is counted apart from tone changes" {
  sum = Weights { red: 1, green: 1, blue: 1 }
  mix = Change.mix(Mix { red: sum, green: sum, blue: sum })
  outcome = outcome_of([:correct(Correction { change: mix, mask: :everywhere })])
  expect reds(outcome.grid)[2] == [60, 63, 66, 69]
  expect outcome.work == Work { mixed: 12 }
}

test "a soft mask is tested once on each pixel, and any strength above 0 is work" {
  soft = Shape { outline: :rect, frame: Rect { left: 0, top: 0, width: 3, height: 3 }, feather: 1 }
  change = Change.tone(:brightness(100), none)
  inside = outcome_of([:correct(Correction { change, mask: :inside(soft) })])
  expect reds(inside.grid) == [[50, 51, 52, 3], [60, 111, 62, 13], [70, 71, 72, 23]]
  expect inside.work == Work { toned: 9, mask_tests: 9 }
  expect outcome_of([:correct(Correction { change, mask: :outside(soft) })]).work
    == Work { toned: 11, mask_tests: 12 }
}

test "a tone change gives the same levels on a scan that's large enough for tables" (
  tone: Tone,
  only: Channel?,
) {
  size = Dimensions { width: 256, height: 2 }
  change = Change.tone(tone, only)
  var grid = Grid.filled_by(size, (x, _) => gray(u8(x))), work = Work {}
  grid.correct(Correction { change, mask: :everywhere }, edit work)
  expect grid == Grid.filled_by(size, (x, _) => change.apply(gray(u8(x))))
  expect work == Work { toned: 512 }
}
