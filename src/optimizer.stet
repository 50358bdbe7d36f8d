// Shortens a recipe without changing a pixel of what it makes.
part fusing, slots
part proofs/optimizer, proofs/fusing, proofs/slots, proofs/steps, proofs/lines

import ./grids { Grid, spent_on }
import ./geometry { Dimensions, Rect, View, is_in, is_within, shown_at }
import ./masks { Mask, Shape, has_fade_in, has_feather, is_trimmed, share_a_pixel, strength_at }
import ./color {
  Change, Channel, Pixel, Tabulated, commute, composed, is_altered_by, is_idle, share_a_channel,
}
import ./recipes {
  Correction, Dose, Recipe, Step, changes_at, changes_by, is_numbered, color_after, dose_at,
  geometry_lines, mixes_fed, origin, size_after, times_named,
}
import ./workload { Task, covered_in, covers_no_more, reach, view_keeps_count, work_of }

// Says that `a` moves, tones, mixes and tests no more pixels than `b`, each counted by itself.
pub spec fn does_no_more_work(a: Recipe, b: Recipe) -> Bool {
  every task: Task {
    work_of(task, a.scan_size, a.steps) <= work_of(task, b.scan_size, b.steps)
  }
}

// Says that each pixel of the two results comes from the same place in the scan, and is touched by
// the same corrections, at the same strengths and in the same order.
spec fn has_same_coverage(a: Recipe, b: Recipe) -> Bool {
  a.scan_size == b.scan_size and a.final_size == b.final_size and every x: Int, y: Int {
    if is_within(a.final_size, x, y) {
      origin(a.steps, x, y) == origin(b.steps, x, y)
        and changes_at(a.steps, x, y) == changes_at(b.steps, x, y)
    }
  }
}

// Says that there's one crop, turn or flip at most, which goes first and does something, and that
// each correction covers some of the pixels that are kept.
pub spec fn is_cropped_first(recipe: Recipe) -> Bool {
  every at, step in recipe.steps {
    match step.action {
      :remap(view) => at == 0 and view != View.whole(recipe.scan_size)
      :correct(correction) =>
        correction.mask is not :nowhere and is_trimmed(correction.mask, recipe.final_size)
    }
  }
}

// Says that `a` invents no line and repeats none, and that if it has a crop, turn or flip, that
// names all the lines of `b`'s geometry and no others.
pub spec fn names_lines_of(a: [Step], b: [Step]) -> Bool {
  (every line: Int { times_named(a, line) <= times_named(b, line) }) and every step in a {
    if step.action is :remap(_) { step.lines == geometry_lines(b) }
  }
}

spec fn is_rising(lines: [Int]) -> Bool {
  lines.size > 0 and every at in 1..lines.size { lines[at - 1] < lines[at] }
}

// Says that one correction starts above another, and ends above it too if they have the same mask.
spec fn is_above(a: Step, b: Step) -> Bool {
  if a.action is :correct(first) and b.action is :correct(second) {
    a.lines.size > 0
      and b.lines.size > 0
      and a.lines[0] < b.lines[0]
      and (first.mask != second.mask or a.lines[a.lines.size - 1] < b.lines[0])
  }
}

// Says that the corrections keep the order of their first lines, and name their own in rising
// order.
pub spec fn is_in_order(steps: [Step]) -> Bool {
  opaque
  (every step in steps {
    if step.action is :correct(_) { is_rising(step.lines) }
  }) and every later in 0..steps.size, at in 0..later { is_above(steps[at], steps[later]) }
}

// Says that a correction does to each pixel just what the lines that it names did in the original.
spec fn does_its_lines(step: Step, original: [Step], picture: Dimensions) -> Bool {
  opaque
  if step.action is :correct(correction) {
    every x: Int, y: Int {
      if is_within(picture, x, y) {
        act_alike(dose_at(correction, x, y), changes_by_all(step.lines, original, x, y))
      }
    }
  }
}

spec fn changes_by_all(lines: [Int], steps: [Step], x: Int, y: Int) -> [Dose] {
  lines.flat_map(line => changes_by(line, steps, x, y))
}

pub spec fn comes_from(steps: [Step], original: [Step], picture: Dimensions) -> Bool {
  every step in steps { does_its_lines(step, original, picture) }
}

// A correction whose mask is in the scan's coordinates, where no crop or turn can disturb it.
data Pinned { correction: Correction, lines: List<Int> }

spec fn pinned_at(pinned: [Pinned], place: (Int, Int)) -> [Dose] {
  last = pinned.last() else return []
  pinned_at(pinned[..pinned.size - 1], place) + dose_at(last.correction, place.0, place.1)
}

spec fn times_pinned(pinned: [Pinned], line: Int) -> Int {
  pinned.sum(each => each.lines.count_of(line))
}

// Makes one step of all the crops, turns and flips, and puts it first, so that no correction is
// spent on pixels that would be cut off. A correction that touches only those is left out.
fn crop_first(recipe: Recipe) -> Recipe {
  claim has_same_coverage(result, recipe)
  claim result.steps.size <= recipe.steps.size and does_no_more_work(result, recipe)
  claim is_cropped_first(result) and names_lines_of(result.steps, recipe.steps)
  claim if is_numbered(recipe.steps) {
    is_in_order(result.steps) and comes_from(result.steps, recipe.steps, recipe.final_size)
  }

  scan_size = recipe.scan_size
  var view = View.whole(scan_size), view_lines = List<Int>(), pinned = List<Pinned>()
  for at, step in recipe.steps {
    invariant view.crop.fits(scan_size) and view.size() == size_after(scan_size, recipe.steps[..at])
    invariant pinned.size <= at and (pinned.size < at or view == View.whole(scan_size))
    invariant every x: Int, y: Int {
      if is_within(view.size(), x, y) {
        origin(recipe.steps[..at], x, y) == shown_at(view, x, y)
          and changes_at(recipe.steps[..at], x, y) == pinned_at(pinned, shown_at(view, x, y))
      }
    }

    invariant every task: Task {
      view_work(task, view, scan_size) + pinned_work(task, pinned, view.crop)
        <= work_of(task, scan_size, recipe.steps[..at])
    }

    invariant view_lines == geometry_lines(recipe.steps[..at])
    invariant every line: Int {
      view_lines.count_of(line) + times_pinned(pinned, line)
        == times_named(recipe.steps[..at], line)
    }

    invariant if is_numbered(recipe.steps) { pins_are_in_order(pinned, recipe.steps[at..]) }
    invariant if is_numbered(recipe.steps) { pins_do_their_lines(pinned, recipe.steps[..at], view) }

    match step.action {
      :remap(next) => {
        proof cropping_adds_no_work(pinned, view.then(next, scan_size).crop, view.crop)
        view = view.then(next, scan_size)
        view_lines.extend(step.lines)
      }
      :correct(correction) => {
        mask = correction.mask.before(view, scan_size)
        proof pinning_adds_no_work(correction, Correction { ..correction, mask }, view, scan_size)
        pinned.push(Pinned { correction: Correction { ..correction, mask }, lines: step.lines })
      }
    }
  }

  var moved = Recipe(scan_size)
  if view != View.whole(scan_size) { moved.add(Step { action: :remap(view), lines: view_lines }) }
  for at, each in pinned {
    invariant moved.scan_size == scan_size and moved.final_size == view.size()
    invariant is_cropped_first(moved)
    invariant every x: Int, y: Int {
      if is_within(view.size(), x, y) {
        origin(moved.steps, x, y) == shown_at(view, x, y)
          and changes_at(moved.steps, x, y) == pinned_at(pinned[..at], shown_at(view, x, y))
      }
    }

    invariant every task: Task {
      work_of(task, scan_size, moved.steps)
        <= view_work(task, view, scan_size) + pinned_work(task, pinned[..at], view.crop)
    }

    invariant every placed in moved.steps {
      if placed.action is :remap(_) { placed.lines == geometry_lines(recipe.steps) }
    }

    invariant every line: Int {
      times_named(moved.steps, line) + times_pinned(pinned[at..], line)
        <= times_named(recipe.steps, line)
    }

    invariant if is_numbered(recipe.steps) { is_in_order(moved.steps) }
    invariant if is_numbered(recipe.steps) { comes_from(moved.steps, recipe.steps, view.size()) }
    invariant if is_numbered(recipe.steps) {
      every placed in moved.steps, later in pinned[at..] {
        if placed.action is :correct(_) {
          placed.lines.size == 1 and placed.lines[0] < later.lines[0]
        }
      }
    }

    mask = each.correction.mask.after(view).trimmed(view.size())
    proof placing_adds_no_work(each.correction, Correction { ..each.correction, mask }, view)
    if mask is :nowhere { continue }
    moved.add(Step { action: :correct(Correction { ..each.correction, mask }), lines: each.lines })
  }

  moved
}

// Says that two runs of changes feed the same colors to the same mixes, and end on the same color.
spec fn act_alike(a: [Dose], b: [Dose]) -> Bool {
  every color: Pixel {
    color_after(a, color) == color_after(b, color) and mixes_fed(a, color) == mixes_fed(b, color)
  }
}

// Says that each pixel of the two results comes from the same place in the scan, and that the
// changes made to it act alike.
pub spec fn is_equivalent(a: [Step], b: [Step], size: Dimensions) -> Bool {
  every x: Int, y: Int {
    if is_within(size, x, y) {
      origin(a, x, y) == origin(b, x, y) and act_alike(changes_at(a, x, y), changes_at(b, x, y))
    }
  }
}

spec fn are_fusable(first: Correction, second: Correction) -> Bool {
  first.change is not :mix(_)
    and second.change is not :mix(_)
    and first.mask == second.mask
    and not (has_feather(first.mask) and share_a_channel(first.change, second.change))
}

// Says that a correction and a step are repairs of different spots, and that they share no pixel or
// no channel, or else commute and don't fade where their frames overlap.
spec fn may_pass(correction: Correction, step: Step, picture: Dimensions) -> Bool {
  opaque

  claim if result {
    step.action is :correct(other) and other.mask != correction.mask
  }

  step.action is :correct(other)
    and correction.change is not :mix(_)
    and other.change is not :mix(_)
    and correction.mask is :inside(spot)
    and other.mask is :inside(other_spot)
    and spot != other_spot
    and if spot.frame.overlap(other_spot.frame)?.clipped(picture) is some(area) {
      not share_a_pixel(spot, other_spot, area)
        or not share_a_channel(correction.change, other.change)
        or (commute(correction.change, other.change)
          and not has_fade_in(spot, area)
          and not has_fade_in(other_spot, area))
    }
}

// Says that a correction that comes after the steps could go back and join one of them.
spec fn has_partner(correction: Correction, steps: [Step], picture: Dimensions) -> Bool {
  opaque
  any at in 0..steps.size {
    steps[at].action is :correct(earlier)
      and are_fusable(earlier, correction)
      and every between in at + 1..steps.size { may_pass(correction, steps[between], picture) }
  }
}

// Says that every tone change does something, and that none could join an earlier one.
pub spec fn is_fused(steps: [Step], picture: Dimensions) -> Bool {
  every at, step in steps {
    if step.action is :correct(correction) {
      not is_idle(correction.change) and not has_partner(correction, steps[..at], picture)
    }
  }
}

pub fn shorten(recipe: Recipe) -> Recipe {
  claim never panics
  claim terminates
  claim result.scan_size == recipe.scan_size and result.final_size == recipe.final_size
  claim is_equivalent(result.steps, recipe.steps, recipe.final_size)
  claim result.steps.size <= recipe.steps.size and does_no_more_work(result, recipe)
  claim is_cropped_first(result) and is_fused(result.steps, result.final_size)
  claim names_lines_of(result.steps, recipe.steps)
  claim if is_numbered(recipe.steps) {
    is_in_order(result.steps) and comes_from(result.steps, recipe.steps, recipe.final_size)
  }

  fuse_tones(crop_first(recipe))
}

// The shorter recipe makes the same picture as the original, from any scan.
pub proof fn no_pixel_changes(recipe: Recipe, scan: Grid) {
  require scan.size == recipe.scan_size
  claim grids.apply(shorten(recipe), scan).grid == grids.apply(recipe, scan).grid
}

// None of the counts that `compare` prints is ever higher for the shorter recipe.
pub proof fn never_more_work(recipe: Recipe, scan: Grid) {
  require scan.size == recipe.scan_size
  claim every task: Task {
    spent_on(grids.apply(shorten(recipe), scan).work, task)
      <= spent_on(grids.apply(recipe, scan).work, task)
  }
}
