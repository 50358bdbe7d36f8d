// Shortens a recipe without changing a pixel of what it makes.
part cropping, fusing, slots
part proofs/cropping, proofs/fusing, proofs/slots, proofs/steps, proofs/lines

import ./grids { Grid, spent_on }
import ./geometry { Dimensions, Rect, View, is_in, is_within, shown_at }
import ./masks { Mask, has_fade_in, has_feather, is_trimmed, share_a_pixel, strength_at }
import ./color { Change, Mix, Pixel, Tabulated, commute, composed, is_idle, share_a_channel }
import ./recipes {
  Correction, Dose, Recipe, Step, changes_at, changes_by, is_numbered, color_after, dose_at,
  geometry_lines, mixes_fed, origin, size_after, times_named,
}
import ./workload { Task, covered_in, covers_no_more, reach, view_keeps_count, work_of }

pub fn shorten(recipe: Recipe) -> Recipe {
  claim never panics
  claim terminates
  claim result.scan_size == recipe.scan_size and result.final_size == recipe.final_size
  claim is_equivalent(result.steps, recipe.steps, recipe.final_size)
  claim result.steps.size <= recipe.steps.size and does_no_more_work(result, recipe)
  claim is_cropped_first(result) and is_fused(result.steps, result.final_size)
  claim names_lines_of(result.steps, recipe.steps)
  claim if is_numbered(recipe.steps) {
    is_in_order(result.steps) and comes_from(result.steps, recipe.steps, recipe.final_size)
  }

  fuse_tones(crop_first(recipe))
}

// The shorter recipe makes the same picture as the original, from any scan.
pub proof fn no_pixel_changes(recipe: Recipe, scan: Grid) {
  require scan.size == recipe.scan_size
  claim grids.apply(shorten(recipe), scan).grid == grids.apply(recipe, scan).grid
}

// None of the counts that `compare` prints is ever higher for the shorter recipe.
pub proof fn never_more_work(recipe: Recipe, scan: Grid) {
  require scan.size == recipe.scan_size
  claim every task: Task {
    spent_on(grids.apply(shorten(recipe), scan).work, task)
      <= spent_on(grids.apply(recipe, scan).work, task)
  }
}

// The rest of this file defines the terms in `shorten`'s claims, in the order that they're used.

// Says that each pixel of the two results comes from the same place in the scan, and that the
// changes made to it act alike.
pub spec fn is_equivalent(a: [Step], b: [Step], size: Dimensions) -> Bool {
  every x: Int, y: Int {
    if is_within(size, x, y) {
      origin(a, x, y) == origin(b, x, y) and act_alike(changes_at(a, x, y), changes_at(b, x, y))
    }
  }
}

// Says that two runs of changes feed the same colors to the same mixes, and end on the same color.
spec fn act_alike(a: [Dose], b: [Dose]) -> Bool {
  every color: Pixel {
    color_after(a, color) == color_after(b, color) and mixes_fed(a, color) == mixes_fed(b, color)
  }
}

// Says that `a` moves, tones, mixes and tests no more pixels than `b`, each counted by itself.
pub spec fn does_no_more_work(a: Recipe, b: Recipe) -> Bool {
  every task: Task {
    work_of(task, a.scan_size, a.steps) <= work_of(task, b.scan_size, b.steps)
  }
}

// Says that there's one crop, turn or flip at most, which goes first and does something, and that
// each correction covers some of the pixels that are kept.
pub spec fn is_cropped_first(recipe: Recipe) -> Bool {
  every at, step in recipe.steps {
    match step.action {
      :remap(view) => at == 0 and view != View.whole(recipe.scan_size)
      :correct(correction) =>
        correction.mask is not :nowhere and is_trimmed(correction.mask, recipe.final_size)
    }
  }
}

// Says that every tone change does something, and that none could join an earlier one.
pub spec fn is_fused(steps: [Step], picture: Dimensions) -> Bool {
  every at, step in steps {
    if step.action is :correct(correction) {
      not is_idle(correction.change) and not has_partner(correction, steps[..at], picture)
    }
  }
}

// Says that a correction that comes after the steps could go back and join one of them.
spec fn has_partner(correction: Correction, steps: [Step], picture: Dimensions) -> Bool {
  opaque
  any at in 0..steps.size {
    steps[at].action is :correct(earlier)
      and are_fusable(earlier, correction)
      and every between in at + 1..steps.size { may_pass(correction, steps[between], picture) }
  }
}

// Says that two tone changes have the same mask, and share no channel if it's soft.
spec fn are_fusable(first: Correction, second: Correction) -> Bool {
  first.change is not :mix(_)
    and second.change is not :mix(_)
    and first.mask == second.mask
    and not (has_feather(first.mask) and share_a_channel(first.change, second.change))
}

// Says that a correction and a step are repairs of different spots, and that they share no pixel or
// no channel, or else commute and don't fade where their frames overlap.
spec fn may_pass(correction: Correction, step: Step, picture: Dimensions) -> Bool {
  opaque

  claim if result {
    step.action is :correct(other) and other.mask != correction.mask
  }

  step.action is :correct(other)
    and correction.change is not :mix(_)
    and other.change is not :mix(_)
    and correction.mask is :inside(spot)
    and other.mask is :inside(other_spot)
    and spot != other_spot
    and if spot.frame.overlap(other_spot.frame)?.clipped(picture) is some(area) {
      not share_a_pixel(spot, other_spot, area)
        or not share_a_channel(correction.change, other.change)
        or (commute(correction.change, other.change)
          and not has_fade_in(spot, area)
          and not has_fade_in(other_spot, area))
    }
}

// Says that `a` invents no line and repeats none, and that if it has a crop, turn or flip, that
// names all the lines of `b`'s geometry and no others.
pub spec fn names_lines_of(a: [Step], b: [Step]) -> Bool {
  (every line: Int { times_named(a, line) <= times_named(b, line) }) and every step in a {
    if step.action is :remap(_) { step.lines == geometry_lines(b) }
  }
}

// Says that the corrections keep the order of their first lines, and name their own in rising
// order.
pub spec fn is_in_order(steps: [Step]) -> Bool {
  opaque
  (every step in steps {
    if step.action is :correct(_) { is_rising(step.lines) }
  }) and every later in 0..steps.size, at in 0..later { is_above(steps[at], steps[later]) }
}

spec fn is_rising(lines: [Int]) -> Bool {
  lines.size > 0 and every at in 1..lines.size { lines[at - 1] < lines[at] }
}

// Says that one correction starts above another, and ends above it too if they have the same mask.
spec fn is_above(a: Step, b: Step) -> Bool {
  if a.action is :correct(first) and b.action is :correct(second) {
    a.lines.size > 0
      and b.lines.size > 0
      and a.lines[0] < b.lines[0]
      and (first.mask != second.mask or a.lines[a.lines.size - 1] < b.lines[0])
  }
}

pub spec fn comes_from(steps: [Step], original: [Step], picture: Dimensions) -> Bool {
  every step in steps { does_its_lines(step, original, picture) }
}

// Says that a correction does to each pixel just what the lines that it names did in the original.
spec fn does_its_lines(step: Step, original: [Step], picture: Dimensions) -> Bool {
  opaque
  if step.action is :correct(correction) {
    every x: Int, y: Int {
      if is_within(picture, x, y) {
        act_alike(dose_at(correction, x, y), changes_by_all(step.lines, original, x, y))
      }
    }
  }
}

spec fn changes_by_all(lines: [Int], steps: [Step], x: Int, y: Int) -> [Dose] {
  lines.flat_map(line => changes_by(line, steps, x, y))
}
