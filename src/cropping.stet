// Moves the crops, turns and flips to the front. Each mask is first pinned to the scan, and then
// placed on the picture that's kept.
part of optimizer

// Says that each pixel of the two results comes from the same place in the scan, and is touched by
// the same corrections, at the same strengths and in the same order.
spec fn has_same_coverage(a: Recipe, b: Recipe) -> Bool {
  a.scan_size == b.scan_size and a.final_size == b.final_size and every x: Int, y: Int {
    if is_within(a.final_size, x, y) {
      origin(a.steps, x, y) == origin(b.steps, x, y)
        and changes_at(a.steps, x, y) == changes_at(b.steps, x, y)
    }
  }
}

// Makes one step of all the crops, turns and flips, and puts it first, so that no correction is
// spent on pixels that would be cut off. A correction that touches only those is left out.
fn crop_first(recipe: Recipe) -> Recipe {
  claim has_same_coverage(result, recipe)
  claim result.steps.size <= recipe.steps.size and does_no_more_work(result, recipe)
  claim is_cropped_first(result) and names_lines_of(result.steps, recipe.steps)
  claim if is_numbered(recipe.steps) {
    is_in_order(result.steps) and comes_from(result.steps, recipe.steps, recipe.final_size)
  }

  place_masks(pin_masks(recipe), recipe)
}

// A correction whose mask is in the scan's coordinates, where no crop or turn can disturb it.
data Pinned { correction: Correction, lines: List<Int> }

// All of a recipe's geometry as one view of the scan, and its corrections in order.
data Pinning { view: View, view_lines: List<Int> = [], pinned: List<Pinned> = [] }

// Says that a pinning makes the same pixels as a recipe's first `count` steps, with no more work,
// and names their lines. proofs/cropping.stet spells out each part.
spec fn is_pinning_of(pinning: Pinning, recipe: Recipe, count: Int) -> Bool {
  0 <= count <= recipe.steps.size
    and pins_keep_pixels(pinning, recipe.steps[..count], recipe.scan_size)
    and pins_add_no_work(pinning, recipe.steps[..count], recipe.scan_size)
    and pins_name_lines(pinning, recipe.steps[..count])
    and if is_numbered(recipe.steps) {
      pins_are_in_order(pinning.pinned, recipe.steps[count..])
        and pins_do_their_lines(pinning.pinned, recipe.steps[..count], pinning.view)
    }
}

fn pin_masks(recipe: Recipe) -> Pinning {
  claim is_pinning_of(result, recipe, recipe.steps.size)

  scan_size = recipe.scan_size
  var pinning = Pinning { view: View.whole(scan_size) }
  for at, step in recipe.steps {
    invariant is_pinning_of(pinning, recipe, at)

    view = pinning.view
    match step.action {
      :remap(next) => {
        pinning.view = view.then(next, scan_size)
        pinning.view_lines.extend(step.lines)
        proof cropping_adds_no_work(pinning.pinned, pinning.view.crop, view.crop)
      }
      :correct(drawn) => {
        correction = Correction { ..drawn, mask: drawn.mask.before(view, scan_size) }
        proof pinning_adds_no_work(drawn, correction, view, scan_size)
        pinning.pinned.push(Pinned { correction, lines: step.lines })
      }
    }
  }

  pinning
}

// Says that `placed` makes the same pixels as a pinning's view and its first `count` corrections,
// with no more work, and names the original's lines.
spec fn is_placing_of(placed: Recipe, pinning: Pinning, original: Recipe, count: Int) -> Bool {
  Pinning { view, pinned, .. } = pinning
  0 <= count <= pinned.size
    and placed.scan_size == original.scan_size
    and is_cropped_first(placed)
    and placed_keep_pixels(placed, view, pinned[..count])
    and placed_add_no_work(placed, view, pinned[..count])
    and placed_name_lines(placed.steps, pinned[count..], original.steps)
    and if is_numbered(original.steps) {
      placed_are_in_order(placed.steps, pinned[count..])
        and comes_from(placed.steps, original.steps, view.size())
    }
}

// Puts the view first, and then each correction that reaches the picture that it keeps.
fn place_masks(pinning: Pinning, original: Recipe) -> Recipe {
  proved require is_pinning_of(pinning, original, original.steps.size)
  claim is_placing_of(result, pinning, original, pinning.pinned.size)

  Pinning { view, view_lines, pinned } = pinning
  var placed = Recipe(original.scan_size)
  if view != View.whole(original.scan_size) {
    placed.add(Step { action: :remap(view), lines: view_lines })
  }

  for at, each in pinned {
    invariant is_placing_of(placed, pinning, original, at)

    mask = each.correction.mask.after(view).trimmed(view.size())
    proof placing_adds_no_work(each.correction, Correction { ..each.correction, mask }, view)
    if mask is :nowhere { continue }
    placed.add(Step { action: :correct(Correction { ..each.correction, mask }), lines: each.lines })
  }

  placed
}
