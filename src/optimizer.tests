import ./geometry { Dimensions, Rect }
import ./grids
import ./masks { Mask, Shape }
import ./recipes { Action }
import ./samples { Choice, Small, recipe_of, scan_of }

const size = Dimensions { width: 8, height: 6 }

fn shortened(choices: [Choice]) -> List<Step> { shorten(recipe_of(size, choices)).steps }

fn inverting(mask: Mask) -> Action { :correct(Correction { change: :tone(:invert, none), mask }) }

fn rect(left: Int, top: Int, width: Int, height: Int) -> Shape {
  Shape { outline: :rect, frame: Rect { left, top, width, height } }
}

test "geometry is combined and goes first, and a mask goes with it" {
  steps = shortened([
    :tone(:invert, none, :shaped(true, :rect, 2, 1, 3, 1)),
    :lay(:turn_right),
    :crop(2, 2, 1, 4),
  ])
  view = View { crop: Rect { left: 1, top: 0, width: 4, height: 5 }, orientation: :turn_right }
  expect steps == [
    Step { action: :remap(view), lines: [2, 3] },
    Step { action: inverting(:inside(rect(3, 1, 1, 3))), lines: [1] },
  ]
}

test "geometry that cancels out is left out" {
  expect shortened([:lay(:flip_horizontal), :lay(:flip_vertical), :lay(:turn_half)]) == []
}

test "the shorter recipe makes the same pixels, with no more work" (
  width: Small,
  height: Small,
  choices: List<Choice>,
  seed: u8,
) {
  recipe = recipe_of(Dimensions { width, height }, choices)
  scan = scan_of(recipe.scan_size, seed)
  long = grids.apply(recipe, scan)
  short = grids.apply(shorten(recipe), scan)
  expect short.grid == long.grid
  expect short.work.moved <= long.work.moved and short.work.toned <= long.work.toned
  expect short.work.mixed <= long.work.mixed and short.work.mask_tests <= long.work.mask_tests
}
