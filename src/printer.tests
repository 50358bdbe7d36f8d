import ./color { Tables }
import ./optimizer { shorten }
import ./recipes { Correction, Step }
import ./samples { Choice, Small, recipe_of }

const size = Dimensions { width: 8, height: 6 }

// The printed lines of the shorter recipe, with single spaces.
fn shortened(text: Str) -> List<Text> {
  print(shorten(parser.parse(text, size))).lines().map(line => line.words().list().join(" "))
}

test "the steps come first, with the lines that they came from, and then the tables" {
  recipe = """
    brightness 20
    turn left
    brightness -30
    invert on blue
    crop 1 1 4 4
    mix 1.50 0 0  0 1 0  0 -0.25 1 outside rect 0 0 2 2
    gamma 2.2 on red
    """
  expect shortened(recipe) == [
    "size 8 6",
    "crop 3 1 4 4 then turn left # lines 2, 5",
    "lookup t1 t1 t2 # lines 1, 3-4",
    "mix 1.5 0 0 0 1 0 0 -0.25 1 outside rect 0 0 2 2 # line 6",
    "gamma 2.2 on red # line 7",
    "",
    "table t1 0*11 1..225 225*20",
    "table t2 255*11 254..30 30*20",
  ]
}

test "a soft lookup only changes the channels whose tables move a level" {
  mask = "outside rect 1 1 9 9 feather 2"
  tables = "table a 255..0\ntable same 0..255\ntable nearly 0..254 254"
  expect shortened("lookup a same a {mask}\ninvert on green {mask}\n{tables}")[1]
    == "lookup t1 {mask} # lines 1-2"
  expect shortened("lookup a nearly a {mask}\ninvert on green {mask}\n{tables}")[2]
    == "invert on green {mask} # line 2"
}

test "a turn with no crop is printed alone" {
  expect shortened("turn right\nflip horizontal") == ["size 8 6", "flip diagonal # lines 1-2"]
}

test "a recipe and its shorter version both read back" (
  width: Small,
  height: Small,
  choices: List<Choice>,
) {
  recipe = recipe_of(Dimensions { width, height }, choices)
  expect reads_as(print(recipe), recipe)
  expect reads_as(print(shorten(recipe)), shorten(recipe))
}

test "a shorter recipe reads back, with any numbers at all" (
  scan_size: Dimensions,
  actions: List<Action>,
) {
  var recipe = Recipe(scan_size)
  for at, wanted in actions.first_items(12) {
    action: Action = match wanted {
      :remap(view) => {
        picture = recipe.final_size
        :remap(View { ..view, crop: view.crop.clipped(picture) else picture.rect() })
      }
      :correct(_) => wanted
    }

    recipe.add(Step { action, lines: [at + 1] })
  }

  expect reads_as(print(shorten(recipe)), shorten(recipe))
}

test "any tables read back, and fit the page" (tables: Tables) {
  var recipe = Recipe(size)
  recipe.add(Step {
    action: :correct(Correction { change: :lookup(tables), mask: :everywhere }),
    lines: [1],
  })

  expect reads_as(print(recipe), recipe)
  expect print(recipe).lines().all(line => line.size <= page_width)
}
