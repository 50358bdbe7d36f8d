// Moves the crops, turns and flips to the front. Each mask is first pinned to the scan, and then
// placed on the picture that's kept.
part of optimizer

// Says that each pixel of the two results comes from the same place in the scan, and is touched by
// the same corrections, at the same strengths and in the same order.
spec fn has_same_coverage(a: Recipe, b: Recipe) -> Bool {
  a.scan_size == b.scan_size and a.final_size == b.final_size and every x: Int, y: Int {
    if is_within(a.final_size, x, y) {
      origin(a.steps, x, y) == origin(b.steps, x, y)
        and changes_at(a.steps, x, y) == changes_at(b.steps, x, y)
    }
  }
}

// Makes one step of all the crops, turns and flips, and puts it first, so that no correction is
// spent on pixels that would be cut off. A correction that touches only those is left out.
fn crop_first(recipe: Recipe) -> Recipe {
  claim has_same_coverage(result, recipe)
  claim result.steps.size <= recipe.steps.size and does_no_more_work(result, recipe)
  claim is_cropped_first(result) and names_lines_of(result.steps, recipe.steps)
  claim if is_numbered(recipe.steps) {
    is_in_order(result.steps) and comes_from(result.steps, recipe.steps, recipe.final_size)
  }

  scan_size = recipe.scan_size
  var view = View.whole(scan_size), view_lines = List<Int>(), pinned = List<Pinned>()
  for at, step in recipe.steps {
    invariant view.crop.fits(scan_size) and view.size() == size_after(scan_size, recipe.steps[..at])
    invariant pinned.size <= at and (pinned.size < at or view == View.whole(scan_size))
    invariant every x: Int, y: Int {
      if is_within(view.size(), x, y) {
        origin(recipe.steps[..at], x, y) == shown_at(view, x, y)
          and changes_at(recipe.steps[..at], x, y) == pinned_at(pinned, shown_at(view, x, y))
      }
    }

    invariant every task: Task {
      view_work(task, view, scan_size) + pinned_work(task, pinned, view.crop)
        <= work_of(task, scan_size, recipe.steps[..at])
    }

    invariant view_lines == geometry_lines(recipe.steps[..at])
    invariant every line: Int {
      view_lines.count_of(line) + times_pinned(pinned, line)
        == times_named(recipe.steps[..at], line)
    }

    invariant if is_numbered(recipe.steps) { pins_are_in_order(pinned, recipe.steps[at..]) }
    invariant if is_numbered(recipe.steps) { pins_do_their_lines(pinned, recipe.steps[..at], view) }

    match step.action {
      :remap(next) => {
        proof cropping_adds_no_work(pinned, view.then(next, scan_size).crop, view.crop)
        view = view.then(next, scan_size)
        view_lines.extend(step.lines)
      }
      :correct(correction) => {
        mask = correction.mask.before(view, scan_size)
        proof pinning_adds_no_work(correction, Correction { ..correction, mask }, view, scan_size)
        pinned.push(Pinned { correction: Correction { ..correction, mask }, lines: step.lines })
      }
    }
  }

  var moved = Recipe(scan_size)
  if view != View.whole(scan_size) { moved.add(Step { action: :remap(view), lines: view_lines }) }
  for at, each in pinned {
    invariant moved.scan_size == scan_size and moved.final_size == view.size()
    invariant is_cropped_first(moved)
    invariant every x: Int, y: Int {
      if is_within(view.size(), x, y) {
        origin(moved.steps, x, y) == shown_at(view, x, y)
          and changes_at(moved.steps, x, y) == pinned_at(pinned[..at], shown_at(view, x, y))
      }
    }

    invariant every task: Task {
      work_of(task, scan_size, moved.steps)
        <= view_work(task, view, scan_size) + pinned_work(task, pinned[..at], view.crop)
    }

    invariant every placed in moved.steps {
      if placed.action is :remap(_) { placed.lines == geometry_lines(recipe.steps) }
    }

    invariant every line: Int {
      times_named(moved.steps, line) + times_pinned(pinned[at..], line)
        <= times_named(recipe.steps, line)
    }

    invariant if is_numbered(recipe.steps) { is_in_order(moved.steps) }
    invariant if is_numbered(recipe.steps) { comes_from(moved.steps, recipe.steps, view.size()) }
    invariant if is_numbered(recipe.steps) {
      every placed in moved.steps, later in pinned[at..] {
        if placed.action is :correct(_) {
          placed.lines.size == 1 and placed.lines[0] < later.lines[0]
        }
      }
    }

    mask = each.correction.mask.after(view).trimmed(view.size())
    proof placing_adds_no_work(each.correction, Correction { ..each.correction, mask }, view)
    if mask is :nowhere { continue }
    moved.add(Step { action: :correct(Correction { ..each.correction, mask }), lines: each.lines })
  }

  moved
}

// A correction whose mask is in the scan's coordinates, where no crop or turn can disturb it.
data Pinned { correction: Correction, lines: List<Int> }

spec fn pinned_at(pinned: [Pinned], place: (Int, Int)) -> [Dose] {
  last = pinned.last() else return []
  pinned_at(pinned[..pinned.size - 1], place) + dose_at(last.correction, place.0, place.1)
}

spec fn times_pinned(pinned: [Pinned], line: Int) -> Int {
  pinned.sum(each => each.lines.count_of(line))
}
