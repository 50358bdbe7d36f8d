// Shortens a recipe without changing a pixel of what it makes.
part proofs/optimizer

import ./grids { Grid, spent_on }
import ./geometry { Dimensions, Rect, View, is_within, shown_at }
import ./masks { Mask, Shape, has_feather, is_trimmed, strength_at }
import ./color { Change, Channel, Pixel, composed, is_altered_by, is_idle, share_a_channel }
import ./recipes {
  Correction, Dose, Recipe, Step, changes_at, color_after, dose_at, geometry_lines, mixes_fed,
  origin, size_after, times_named,
}
import ./workload { Task, covered_in, covers_no_more, reach, view_keeps_count, work_of }

// Says that `a` moves, tones, mixes and tests no more pixels than `b`, each counted by itself.
pub spec fn does_no_more_work(a: Recipe, b: Recipe) -> Bool {
  every task: Task {
    work_of(task, a.scan_size, a.steps) <= work_of(task, b.scan_size, b.steps)
  }
}

// Says that each pixel of the two results comes from the same place in the scan, and is touched by
// the same corrections, at the same strengths and in the same order.
spec fn has_same_coverage(a: Recipe, b: Recipe) -> Bool {
  a.scan_size == b.scan_size and a.final_size == b.final_size and every x: Int, y: Int {
    if is_within(a.final_size, x, y) {
      origin(a.steps, x, y) == origin(b.steps, x, y)
        and changes_at(a.steps, x, y) == changes_at(b.steps, x, y)
    }
  }
}

// Says that there's one crop, turn or flip at most, which goes first and does something, and that
// each correction covers some of the pixels that are kept.
pub spec fn is_cropped_first(recipe: Recipe) -> Bool {
  every at, step in recipe.steps {
    match step.action {
      :remap(view) => at == 0 and view != View.whole(recipe.scan_size)
      :correct(correction) =>
        correction.mask is not :nowhere and is_trimmed(correction.mask, recipe.final_size)
    }
  }
}

// Says that `a` invents no line and repeats none, and that if it has a crop, turn or flip, that
// names all the lines of `b`'s geometry and no others.
pub spec fn names_lines_of(a: [Step], b: [Step]) -> Bool {
  (every line: Int { times_named(a, line) <= times_named(b, line) }) and every step in a {
    if step.action is :remap(_) { step.lines == geometry_lines(b) }
  }
}

// A correction whose mask is in the scan's coordinates, where no crop or turn can disturb it.
data Pinned { correction: Correction, lines: List<Int> }

spec fn pinned_at(pinned: [Pinned], place: (Int, Int)) -> [Dose] {
  last = pinned.last() else return []
  pinned_at(pinned[..pinned.size - 1], place) + dose_at(last.correction, place.0, place.1)
}

spec fn times_pinned(pinned: [Pinned], line: Int) -> Int {
  pinned.sum(each => each.lines.count_of(line))
}

// Makes one step of all the crops, turns and flips, and puts it first, so that no correction is
// spent on pixels that would be cut off. A correction that touches only those is left out.
fn crop_first(recipe: Recipe) -> Recipe {
  claim has_same_coverage(result, recipe)
  claim result.steps.size <= recipe.steps.size and does_no_more_work(result, recipe)
  claim is_cropped_first(result) and names_lines_of(result.steps, recipe.steps)

  scan_size = recipe.scan_size
  var view = View.whole(scan_size), view_lines = List<Int>(), pinned = List<Pinned>()
  for at, step in recipe.steps {
    invariant view.crop.fits(scan_size) and view.size() == size_after(scan_size, recipe.steps[..at])
    invariant pinned.size <= at and (pinned.size < at or view == View.whole(scan_size))
    invariant every x: Int, y: Int {
      if is_within(view.size(), x, y) {
        origin(recipe.steps[..at], x, y) == shown_at(view, x, y)
          and changes_at(recipe.steps[..at], x, y) == pinned_at(pinned, shown_at(view, x, y))
      }
    }

    invariant every task: Task {
      view_work(task, view, scan_size) + pinned_work(task, pinned, view.crop)
        <= work_of(task, scan_size, recipe.steps[..at])
    }

    invariant view_lines == geometry_lines(recipe.steps[..at])
    invariant every line: Int {
      view_lines.count_of(line) + times_pinned(pinned, line)
        == times_named(recipe.steps[..at], line)
    }

    match step.action {
      :remap(next) => {
        proof cropping_adds_no_work(pinned, view.then(next, scan_size).crop, view.crop)
        view = view.then(next, scan_size)
        view_lines.extend(step.lines)
      }
      :correct(correction) => {
        mask = correction.mask.before(view, scan_size)
        proof pinning_adds_no_work(correction, Correction { ..correction, mask }, view, scan_size)
        pinned.push(Pinned { correction: Correction { ..correction, mask }, lines: step.lines })
      }
    }
  }

  var moved = Recipe(scan_size)
  if view != View.whole(scan_size) { moved.add(Step { action: :remap(view), lines: view_lines }) }
  for at, each in pinned {
    invariant moved.scan_size == scan_size and moved.final_size == view.size()
    invariant is_cropped_first(moved)
    invariant every x: Int, y: Int {
      if is_within(view.size(), x, y) {
        origin(moved.steps, x, y) == shown_at(view, x, y)
          and changes_at(moved.steps, x, y) == pinned_at(pinned[..at], shown_at(view, x, y))
      }
    }

    invariant every task: Task {
      work_of(task, scan_size, moved.steps)
        <= view_work(task, view, scan_size) + pinned_work(task, pinned[..at], view.crop)
    }

    invariant every placed in moved.steps {
      if placed.action is :remap(_) { placed.lines == geometry_lines(recipe.steps) }
    }

    invariant every line: Int {
      times_named(moved.steps, line) + times_pinned(pinned[at..], line)
        <= times_named(recipe.steps, line)
    }

    mask = each.correction.mask.after(view).trimmed(view.size())
    proof placing_adds_no_work(each.correction, Correction { ..each.correction, mask }, view)
    if mask is :nowhere { continue }
    moved.add(Step { action: :correct(Correction { ..each.correction, mask }), lines: each.lines })
  }

  moved
}

// Says that two runs of changes feed the same colors to the same mixes, and end on the same color.
spec fn act_alike(a: [Dose], b: [Dose]) -> Bool {
  every color: Pixel {
    color_after(a, color) == color_after(b, color) and mixes_fed(a, color) == mixes_fed(b, color)
  }
}

// Says that each pixel of the two results comes from the same place in the scan, and that the
// changes made to it act alike.
pub spec fn is_equivalent(a: [Step], b: [Step], size: Dimensions) -> Bool {
  every x: Int, y: Int {
    if is_within(size, x, y) {
      origin(a, x, y) == origin(b, x, y) and act_alike(changes_at(a, x, y), changes_at(b, x, y))
    }
  }
}

spec fn are_fusable(a: Step, b: Step) -> Bool {
  a.action is :correct(first)
    and b.action is :correct(second)
    and first.change is not :mix(_)
    and second.change is not :mix(_)
    and first.mask == second.mask
    and not (has_feather(first.mask) and share_a_channel(first.change, second.change))
}

// Says that every tone change does something, and that no two in a row have the same mask, unless
// it's soft and there's a channel that they both change.
pub spec fn is_fused(steps: [Step]) -> Bool {
  (every step in steps {
    if step.action is :correct(correction) { not is_idle(correction.change) }
  }) and every at in 1..steps.size { not are_fusable(steps[at - 1], steps[at]) }
}

fn can_fuse(first: Correction, second: Correction) -> Bool {
  if not (first.change.is_tone() and second.change.is_tone() and first.mask == second.mask) {
    return false
  }

  // A soft edge blends after each step, so a channel that both change would be blended twice.
  not (first.mask.is_soft() and first.change.shares_channel_with(second.change))
}

// The shape that a spot repair works on. Any other correction has none.
fn spot_of(correction: Correction) -> Shape? {
  if correction.change.is_tone() and correction.mask is :inside(shape) { shape } else { none }
}

// Whether a correction can go ahead of a step. Only spot repairs do, and only if no pixel changes.
fn can_pass(correction: Correction, step: Step, picture: Dimensions) -> Bool {
  :correct(other) = step.action else return false
  spot = spot_of(correction) else return false
  other_spot = spot_of(other) else return false
  area = spot.frame.overlap(other_spot.frame)?.clipped(picture) else return true
  if not spot.meets(other_spot, area) { return true }
  if not correction.change.shares_channel_with(other.change) { return true }

  // A fade rounds, so two changes may commute at full strength and not there.
  if spot.fades_in(area) or other_spot.fades_in(area) { return false }
  correction.change.commutes_with(other.change)
}

// The position of the step that a correction joins, and that step's own correction. It's the last
// step, or for a spot repair, the latest on its spot.
fn partner_of(correction: Correction, recipe: Recipe) -> (Size, Correction)? {
  for at, step in reverse recipe.steps {
    :correct(earlier) = step.action else return none
    if earlier.mask == correction.mask {
      can_join = can_fuse(earlier, correction)
        and recipe.steps[at + 1..].all(between => can_pass(correction, between, recipe.final_size))
      return if can_join { (at, earlier) } else { none }
    }

    if spot_of(correction) is none or spot_of(earlier) is none { return none }
  }

  none
}

// Adds a correction to a recipe, as part of an earlier step if the two can be fused.
fn add_fused(
  edit recipe: Recipe,
  correction: Correction,
  lines: [Int],
  edit masks_seen: Set<Mask>,
) {
  claim recipe.scan_size == old recipe.scan_size and recipe.final_size == old recipe.final_size
  claim recipe.steps.size <= (old recipe.steps).size + 1
  claim if is_fused(old recipe.steps) { is_fused(recipe.steps) }
  claim if is_cropped_first(old recipe)
      and correction.mask is not :nowhere
      and is_trimmed(correction.mask, recipe.final_size) {
    is_cropped_first(recipe)
  }

  claim every x: Int, y: Int {
    origin(recipe.steps, x, y) == origin(old recipe.steps, x, y)
      and act_alike(
        changes_at(recipe.steps, x, y),
        changes_at(old recipe.steps, x, y) + dose_at(correction, x, y),
      )
  }

  claim every task: Task {
    work_of(task, recipe.scan_size, recipe.steps)
      <= work_of(task, recipe.scan_size, old recipe.steps)
        + covered_in(reach(task, correction), recipe.final_size.rect())
  }

  claim every line: Int {
    times_named(recipe.steps, line) <= times_named(old recipe.steps, line) + lines.count_of(line)
  }

  claim every step in recipe.steps {
    if step.action is :remap(_) { (old recipe.steps).has(step) }
  }

  // With any other mask, a neutral tone change joins its partner, if it has one.
  if correction.mask.is_soft() and correction.change.is_neutral_tone() { return }

  // A spot's first repair has nothing to find, and would look through all the other spots for it.
  is_new_mask = masks_seen.add(correction.mask)
  if not is_new_mask and partner_of(correction, recipe) is some((at, earlier)) {
    change = composed(earlier.change, correction.change)
    proof fusing_is_exact(earlier, correction, change)
    if change.is_neutral_tone() {
      recipe.remove_correction(at)
    } else {
      recipe.amend_correction(at, change, lines)
    }
  } else if not correction.change.is_neutral_tone() {
    recipe.add(Step { action: :correct(correction), lines })
  }
}

// Goes down the recipe, and fuses each tone change that can join an earlier one.
fn fuse_tones(recipe: Recipe) -> Recipe {
  proved require is_cropped_first(recipe)
  claim result.scan_size == recipe.scan_size and result.final_size == recipe.final_size
  claim is_equivalent(result.steps, recipe.steps, recipe.final_size)
  claim result.steps.size <= recipe.steps.size and does_no_more_work(result, recipe)
  claim is_cropped_first(result) and is_fused(result.steps)
  claim every line: Int {
    times_named(result.steps, line) <= times_named(recipe.steps, line)
  }

  claim every step in result.steps {
    if step.action is :remap(_) { recipe.steps.has(step) }
  }

  prove every at in 1..=recipe.steps.size {
    size_after(recipe.scan_size, recipe.steps[..at])
      == size_after(recipe.scan_size, recipe.steps[..1])
  }

  var fused = Recipe(recipe.scan_size), masks_seen = Set<Mask>()
  for at, step in recipe.steps {
    invariant fused.scan_size == recipe.scan_size and fused.steps.size <= at
    invariant fused.final_size == size_after(recipe.scan_size, recipe.steps[..at])
    invariant is_equivalent(fused.steps, recipe.steps[..at], fused.final_size)
    invariant at == 0 or fused.final_size == recipe.final_size
    invariant is_cropped_first(fused) and is_fused(fused.steps)
    invariant every task: Task {
      work_of(task, recipe.scan_size, fused.steps)
        <= work_of(task, recipe.scan_size, recipe.steps[..at])
    }

    invariant every line: Int {
      times_named(fused.steps, line) <= times_named(recipe.steps[..at], line)
    }

    invariant every kept in fused.steps {
      if kept.action is :remap(_) { recipe.steps.has(kept) }
    }

    match step.action {
      :remap(_) => fused.add(step)
      :correct(correction) => add_fused(edit fused, correction, step.lines, edit masks_seen)
    }
  }

  fused
}

pub fn shorten(recipe: Recipe) -> Recipe {
  claim never panics
  claim terminates
  claim result.scan_size == recipe.scan_size and result.final_size == recipe.final_size
  claim is_equivalent(result.steps, recipe.steps, recipe.final_size)
  claim result.steps.size <= recipe.steps.size and does_no_more_work(result, recipe)
  claim is_cropped_first(result) and is_fused(result.steps)
  claim names_lines_of(result.steps, recipe.steps)

  // Fusing can clear the way for a repair that an overlap held back, so it's done until none joins.
  var shorter = crop_first(recipe)
  loop {
    steps_before = shorter.steps.size
    shorter = fuse_tones(shorter)
    if shorter.steps.size == steps_before { return shorter }
  }
}

// The shorter recipe makes the same picture as the original, from any scan.
pub proof fn no_pixel_changes(recipe: Recipe, scan: Grid) {
  require scan.size == recipe.scan_size
  claim grids.apply(shorten(recipe), scan).grid == grids.apply(recipe, scan).grid
}

// None of the counts that `compare` prints is ever higher for the shorter recipe.
pub proof fn never_more_work(recipe: Recipe, scan: Grid) {
  require scan.size == recipe.scan_size
  claim every task: Task {
    spent_on(grids.apply(shorten(recipe), scan).work, task)
      <= spent_on(grids.apply(recipe, scan).work, task)
  }
}
