import ./geometry { Dimensions }
import ./grids { Grid }
import ./recipes { Step }
import ./samples { Choice, Small, recipe_of, scan_of }

type Choices = List<Choice> where it.size <= 40

// What a recipe makes of a scan with all its geometry, and only the corrections that are wanted.
fn made_by(recipe: Recipe, seed: u8, is_wanted: fn(Step) -> Bool) -> Grid {
  var part = Recipe(recipe.scan_size)
  for step in recipe.steps {
    if step.action is :remap(_) or is_wanted(step) { part.add(step) }
  }

  grids.apply(part, scan_of(recipe.scan_size, seed)).grid
}

test "each step does just what the lines that it names did" (
  width: Small,
  height: Small,
  choices: Choices,
  seed: u8,
) {
  versions = Versions(recipe_of(Dimensions { width, height }, choices))
  for fused in versions.shorter.steps {
    expect not fused.lines.is_empty() and fused.lines.is_sorted()
    expect made_by(versions.shorter, seed, step => step == fused)
      == made_by(versions.original, seed, step => fused.lines.has(step.lines[0]))
  }
}

test "the corrections that are said to be left out can be deleted from the original" (
  width: Small,
  height: Small,
  choices: Choices,
  seed: u8,
) {
  versions = Versions(recipe_of(Dimensions { width, height }, choices))
  left_out = versions.left_out(is_geometry: false)
  expect left_out.is_sorted()
  expect made_by(versions.original, seed, step => not left_out.has(step.lines[0]))
    == made_by(versions.original, seed, _ => true)
}
