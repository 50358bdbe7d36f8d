// Shortens a recipe without changing a pixel of what it makes.
import ./grids { Grid }
import ./geometry { Dimensions, View, is_within, shown_at }
import ./masks { is_covered }
import ./color { Change, Pixel, composed }
import ./recipes {
  Correction, Recipe, Step, changes_at, color_after, mixes_fed, origin, size_after,
}

// Says that each pixel of the two results comes from the same place in the scan, and is touched by
// the same corrections in the same order.
spec fn has_same_coverage(a: Recipe, b: Recipe) -> Bool {
  a.scan_size == b.scan_size and a.final_size == b.final_size and every x: Int, y: Int {
    if is_within(a.final_size, x, y) {
      origin(a.steps, x, y) == origin(b.steps, x, y)
        and changes_at(a.steps, x, y) == changes_at(b.steps, x, y)
    }
  }
}

// A correction whose mask is in the scan's coordinates, where no crop or turn can disturb it.
data Pinned { correction: Correction, lines: List<Int> }

spec fn pinned_at(pinned: [Pinned], place: (Int, Int)) -> [Change] {
  last = pinned.last() else return []
  earlier = pinned_at(pinned[..pinned.size - 1], place)
  if is_covered(last.correction.mask, place.0, place.1) {
    earlier + [last.correction.change]
  } else {
    earlier
  }
}

// Makes one step of all the crops, turns and flips, and puts it first, so that no correction is
// spent on pixels that would be cut off. A correction that touches only those is left out.
fn crop_first(recipe: Recipe) -> Recipe {
  claim has_same_coverage(result, recipe)
  claim result.steps.size <= recipe.steps.size
  claim every at in 1..result.steps.size { result.steps[at].action is :correct(_) }

  scan_size = recipe.scan_size
  var view = View.whole(scan_size), view_lines = List<Int>(), pinned = List<Pinned>()
  for at, step in recipe.steps {
    invariant view.crop.fits(scan_size) and view.size() == size_after(scan_size, recipe.steps[..at])
    invariant pinned.size <= at and (pinned.size < at or view == View.whole(scan_size))
    invariant every x: Int, y: Int {
      if is_within(view.size(), x, y) {
        origin(recipe.steps[..at], x, y) == shown_at(view, x, y)
          and changes_at(recipe.steps[..at], x, y) == pinned_at(pinned, shown_at(view, x, y))
      }
    }

    match step.action {
      :remap(next) => {
        view = view.then(next, scan_size)
        view_lines.extend(step.lines)
      }
      :correct(correction) => {
        mask = correction.mask.before(view, scan_size)
        pinned.push(Pinned { correction: Correction { ..correction, mask }, lines: step.lines })
      }
    }
  }

  var moved = Recipe(scan_size)
  if view != View.whole(scan_size) { moved.add(Step { action: :remap(view), lines: view_lines }) }
  for at, each in pinned {
    invariant moved.scan_size == scan_size and moved.final_size == view.size()
    invariant every x: Int, y: Int {
      if is_within(view.size(), x, y) {
        origin(moved.steps, x, y) == shown_at(view, x, y)
          and changes_at(moved.steps, x, y) == pinned_at(pinned[..at], shown_at(view, x, y))
      }
    }

    mask = each.correction.mask.after(view).trimmed(view.size())
    if mask is :nowhere { continue }
    moved.add(Step { action: :correct(Correction { ..each.correction, mask }), lines: each.lines })
  }

  moved
}

// Says that two runs of changes feed the same colors to the same mixes, and end on the same color.
spec fn act_alike(a: [Change], b: [Change]) -> Bool {
  every color: Pixel {
    color_after(a, color) == color_after(b, color) and mixes_fed(a, color) == mixes_fed(b, color)
  }
}

// Says that each pixel of the two results comes from the same place in the scan, and that the
// changes made to it act alike.
pub spec fn is_equivalent(a: [Step], b: [Step], size: Dimensions) -> Bool {
  every x: Int, y: Int {
    if is_within(size, x, y) {
      origin(a, x, y) == origin(b, x, y) and act_alike(changes_at(a, x, y), changes_at(b, x, y))
    }
  }
}

fn can_fuse(first: Correction, second: Correction) -> Bool {
  first.change.is_tone() and second.change.is_tone() and first.mask == second.mask
}

// Adds a correction to a recipe, as part of its last step if the two can be fused.
fn add_fused(edit recipe: Recipe, correction: Correction, lines: [Int]) {
  claim recipe.scan_size == old recipe.scan_size and recipe.final_size == old recipe.final_size
  claim recipe.steps.size <= (old recipe.steps).size + 1
  claim every x: Int, y: Int {
    origin(recipe.steps, x, y) == origin(old recipe.steps, x, y)
      and act_alike(
        changes_at(recipe.steps, x, y),
        changes_at(old recipe.steps, x, y)
          + if is_covered(correction.mask, x, y) { [correction.change] } else { [] },
      )
  }

  var change = correction.change, all_lines = List<Int>()
  if recipe.steps.last()?.action is some(:correct(last)) and can_fuse(last, correction) {
    change = composed(last.change, change)
    all_lines = recipe.remove_correction()
  }

  if change.is_neutral_tone() { return }
  all_lines.extend(lines)
  recipe.add(Step { action: :correct(Correction { ..correction, change }), lines: all_lines })
}

// Makes one lookup of each run of tone changes that have the same mask.
fn fuse_tones(recipe: Recipe) -> Recipe {
  claim result.scan_size == recipe.scan_size and result.final_size == recipe.final_size
  claim is_equivalent(result.steps, recipe.steps, recipe.final_size)
  claim result.steps.size <= recipe.steps.size

  var fused = Recipe(recipe.scan_size)
  for at, step in recipe.steps {
    invariant fused.scan_size == recipe.scan_size and fused.steps.size <= at
    invariant fused.final_size == size_after(recipe.scan_size, recipe.steps[..at])
    invariant is_equivalent(fused.steps, recipe.steps[..at], fused.final_size)

    match step.action {
      :remap(_) => fused.add(step)
      :correct(correction) => add_fused(edit fused, correction, step.lines)
    }
  }

  fused
}

pub fn shorten(recipe: Recipe) -> Recipe {
  claim result.scan_size == recipe.scan_size and result.final_size == recipe.final_size
  claim is_equivalent(result.steps, recipe.steps, recipe.final_size)
  claim result.steps.size <= recipe.steps.size

  fuse_tones(crop_first(recipe))
}

// The shorter recipe makes the same picture as the original, from any scan.
pub proof fn no_pixel_changes(recipe: Recipe, scan: Grid) {
  require scan.size == recipe.scan_size
  claim grids.apply(shorten(recipe), scan).grid == grids.apply(recipe, scan).grid
}
