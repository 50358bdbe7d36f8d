// Shortens a recipe without changing a pixel of what it makes.
import ./geometry { View, is_within, shown_at }
import ./masks { is_covered }
import ./color { Change }
import ./recipes { Correction, Recipe, Step, changes_at, origin, size_after }

// Says that each pixel of the two results comes from the same place in the scan, and is touched by
// the same corrections in the same order.
spec fn has_same_coverage(a: Recipe, b: Recipe) -> Bool {
  a.scan_size == b.scan_size and a.final_size == b.final_size and every x: Int, y: Int {
    if is_within(a.final_size, x, y) {
      origin(a.steps, x, y) == origin(b.steps, x, y)
        and changes_at(a.steps, x, y) == changes_at(b.steps, x, y)
    }
  }
}

// A correction whose mask is in the scan's coordinates, where no crop or turn can disturb it.
data Pinned { correction: Correction, lines: List<Int> }

spec fn pinned_at(pinned: [Pinned], place: (Int, Int)) -> [Change] {
  last = pinned.last() else return []
  earlier = pinned_at(pinned[..pinned.size - 1], place)
  if is_covered(last.correction.mask, place.0, place.1) {
    earlier + [last.correction.change]
  } else {
    earlier
  }
}

// Makes one step of all the crops, turns and flips, and puts it first, so that no correction is
// spent on pixels that would be cut off.
fn crop_first(recipe: Recipe) -> Recipe {
  claim has_same_coverage(result, recipe)
  claim result.steps.size <= recipe.steps.size
  claim every at in 1..result.steps.size { result.steps[at].action is :correct(_) }

  scan_size = recipe.scan_size
  var view = View.whole(scan_size), view_lines = List<Int>(), pinned = List<Pinned>()
  for at, step in recipe.steps {
    invariant view.crop.fits(scan_size) and view.size() == size_after(scan_size, recipe.steps[..at])
    invariant pinned.size <= at and (pinned.size < at or view == View.whole(scan_size))
    invariant every x: Int, y: Int {
      if is_within(view.size(), x, y) {
        origin(recipe.steps[..at], x, y) == shown_at(view, x, y)
          and changes_at(recipe.steps[..at], x, y) == pinned_at(pinned, shown_at(view, x, y))
      }
    }

    match step.action {
      :remap(next) => {
        view = view.then(next, scan_size)
        view_lines.extend(step.lines)
      }
      :correct(correction) => {
        mask = correction.mask.before(view, scan_size)
        pinned.push(Pinned { correction: Correction { ..correction, mask }, lines: step.lines })
      }
    }
  }

  var moved = Recipe(scan_size)
  if view != View.whole(scan_size) { moved.add(Step { action: :remap(view), lines: view_lines }) }
  for at, each in pinned {
    invariant moved.scan_size == scan_size and moved.final_size == view.size()
    invariant every x: Int, y: Int {
      if is_within(view.size(), x, y) {
        origin(moved.steps, x, y) == shown_at(view, x, y)
          and changes_at(moved.steps, x, y) == pinned_at(pinned[..at], shown_at(view, x, y))
      }
    }

    mask = each.correction.mask.after(view)
    moved.add(Step { action: :correct(Correction { ..each.correction, mask }), lines: each.lines })
  }

  moved
}

pub fn shorten(recipe: Recipe) -> Recipe { crop_first(recipe) }
