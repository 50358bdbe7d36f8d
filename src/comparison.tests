import random
import ./color { Channel, Tone }
import ./geometry { Dimensions }
import ./grids { Grid }
import ./recipes { Step }
import ./samples { Choice, Small, inside, recipe_of, scan_of }

type Choices = List<Choice> where it.size <= 40

// A recipe with all its geometry, and only the corrections that are wanted.
fn part_of(recipe: Recipe, is_wanted: fn(Step) -> Bool) -> Recipe {
  var part = Recipe(recipe.scan_size)
  for step in recipe.steps {
    if step.action is :remap(_) or is_wanted(step) { part.add(step) }
  }

  part
}

fn made_by(recipe: Recipe, seed: u8, is_wanted: fn(Step) -> Bool) -> Grid {
  grids.apply(part_of(recipe, is_wanted), scan_of(recipe.scan_size, seed)).grid
}

test "each step does just what the lines that it names did" (
  width: Small,
  height: Small,
  choices: Choices,
  seed: u8,
) {
  versions = Versions(recipe_of(Dimensions { width, height }, choices))
  for fused in versions.shorter.steps {
    expect not fused.lines.is_empty() and fused.lines.is_sorted()
    expect made_by(versions.shorter, seed, step => step == fused)
      == made_by(versions.original, seed, step => fused.lines.has(step.lines[0]))
  }
}

test "the corrections that are said to be left out can be deleted from the original" (
  width: Small,
  height: Small,
  choices: Choices,
  seed: u8,
) {
  versions = Versions(recipe_of(Dimensions { width, height }, choices))
  left_out = versions.left_out(is_geometry: false)
  expect left_out.is_sorted()
  expect made_by(versions.original, seed, step => not left_out.has(step.lines[0]))
    == made_by(versions.original, seed, _ => true)
}

fn check_left_out_lines_dont_count(choices: [Choice]) {
  versions = Versions(recipe_of(Dimensions { width: 8, height: 6 }, choices))
  left_out = versions.left_out(is_geometry: false)
  rest = part_of(versions.original, step => not left_out.has(step.lines[0]))
  expect optimizer.shorten(rest) == versions.shorter
}

test "deleting the lines that have no effect leaves the same steps" (choices: Choices) {
  check_left_out_lines_dont_count(choices)
}

// Repairs of a soft spot, among pairs of inverts on a spot that overlaps it. Those often cancel,
// but only after they've held a repair back.
fn repairs_among_inverts(edit rng: random.Rng) -> List<Choice> {
  var choices = List<Choice>()
  for _ in 0..3 + rng.below(4) {
    tone = Tone.brightness(rng.below(9))
    choices.push(:tone(tone, Channel.all[rng.below(3)], inside(:rect, 0, 0, 5, 5, feather: 1)))
  }

  for _ in 0..1 + rng.below(3) {
    only: Channel? = if rng.below(2) == 0 { none } else { Channel.all[rng.below(3)] }
    invert = Choice.tone(:invert, only, inside(:rect, 3, 0, 4, 4))
    at = rng.below(choices.size)
    choices.insert(at, invert)
    choices.insert(min(at + 1 + rng.below(4), choices.size), invert)
  }

  choices
}

test "repairs that cancel late don't change which of the others fuse" {
  var rng = random.new(1)
  for _ in 0..20_000 {
    check_left_out_lines_dont_count(repairs_among_inverts(edit rng))
  }
}
