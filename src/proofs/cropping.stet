// What stays true as masks are pinned and placed, and why neither adds work. A pinned correction is
// charged for the pixels that it reaches within the crop so far, and a crop can only shrink.
part of optimizer

spec fn pinned_at(pinned: [Pinned], place: (Int, Int)) -> [Dose] {
  last = pinned.last() else return []
  pinned_at(pinned[..pinned.size - 1], place) + dose_at(last.correction, place.0, place.1)
}

spec fn times_pinned(pinned: [Pinned], line: Int) -> Int {
  pinned.sum(each => each.lines.count_of(line))
}

spec fn pinned_work(task: Task, pinned: [Pinned], crop: Rect) -> Int {
  pinned.sum(each => covered_in(reach(task, each.correction), crop))
}

// What the geometry costs as one step.
spec fn view_work(task: Task, view: View, scan_size: Dimensions) -> Int {
  if task is :moving and view != View.whole(scan_size) {
    view.crop.width * view.crop.height
  } else {
    0
  }
}

spec fn pins_keep_pixels(pinning: Pinning, steps: [Step], scan_size: Dimensions) -> Bool {
  Pinning { view, pinned, .. } = pinning
  view.crop.fits(scan_size)
    and view.size() == size_after(scan_size, steps)
    and every x: Int, y: Int {
      if is_within(view.size(), x, y) {
        origin(steps, x, y) == shown_at(view, x, y)
          and changes_at(steps, x, y) == pinned_at(pinned, shown_at(view, x, y))
      }
    }
}

spec fn pins_add_no_work(pinning: Pinning, steps: [Step], scan_size: Dimensions) -> Bool {
  Pinning { view, pinned, .. } = pinning
  Int(view != View.whole(scan_size)) + pinned.size <= steps.size and every task: Task {
    view_work(task, view, scan_size) + pinned_work(task, pinned, view.crop)
      <= work_of(task, scan_size, steps)
  }
}

spec fn pins_name_lines(pinning: Pinning, steps: [Step]) -> Bool {
  Pinning { view_lines, pinned, .. } = pinning
  view_lines == geometry_lines(steps) and every line: Int {
    view_lines.count_of(line) + times_pinned(pinned, line) == times_named(steps, line)
  }
}

// Says that the pinned corrections have one line each, in order, above those of the steps to come.
spec fn pins_are_in_order(pinned: [Pinned], to_come: [Step]) -> Bool {
  (every each in pinned { each.lines.size == 1 })
    and (every later in 0..pinned.size, at in 0..later {
      pinned[at].lines[0] < pinned[later].lines[0]
    })
    and every each in pinned, step in to_come {
      step.lines.size == 1 and each.lines[0] < step.lines[0]
    }
}

spec fn pins_do_their_lines(pinned: [Pinned], steps: [Step], view: View) -> Bool {
  every each in pinned, x: Int, y: Int {
    if is_within(view.size(), x, y) {
      each.lines.size == 1
        and changes_by(each.lines[0], steps, x, y)
          == dose_at(each.correction, shown_at(view, x, y).0, shown_at(view, x, y).1)
    }
  }
}

spec fn placed_keep_pixels(placed: Recipe, view: View, pinned: [Pinned]) -> Bool {
  placed.final_size == view.size() and every x: Int, y: Int {
    if is_within(view.size(), x, y) {
      origin(placed.steps, x, y) == shown_at(view, x, y)
        and changes_at(placed.steps, x, y) == pinned_at(pinned, shown_at(view, x, y))
    }
  }
}

spec fn placed_add_no_work(placed: Recipe, view: View, pinned: [Pinned]) -> Bool {
  scan_size = placed.scan_size
  placed.steps.size <= Int(view != View.whole(scan_size)) + pinned.size and every task: Task {
    work_of(task, scan_size, placed.steps)
      <= view_work(task, view, scan_size) + pinned_work(task, pinned, view.crop)
  }
}

spec fn placed_name_lines(placed: [Step], to_come: [Pinned], original: [Step]) -> Bool {
  (every step in placed {
    if step.action is :remap(_) { step.lines == geometry_lines(original) }
  })
    and every line: Int {
      times_named(placed, line) + times_pinned(to_come, line) <= times_named(original, line)
    }
}

spec fn placed_are_in_order(placed: [Step], to_come: [Pinned]) -> Bool {
  is_in_order(placed) and every step in placed, later in to_come {
    if step.action is :correct(_) {
      step.lines.size == 1 and later.lines.size == 1 and step.lines[0] < later.lines[0]
    }
  }
}

proof fn cropping_adds_no_work(pinned: [Pinned], inner: Rect, outer: Rect) {
  require outer.left <= inner.left, inner.left + inner.width <= outer.left + outer.width
  require outer.top <= inner.top, inner.top + inner.height <= outer.top + outer.height
  claim every task: Task {
    pinned_work(task, pinned, inner) <= pinned_work(task, pinned, outer)
  } by {
    prove every each in pinned {
      covered_in(reach(task, each.correction), inner)
        <= covered_in(reach(task, each.correction), outer)
    } by {
      covers_no_more(reach(task, each.correction), inner, reach(task, each.correction), outer)
    }
  }
}

proof fn pinning_adds_no_work(
  drawn: Correction,
  pinned: Correction,
  view: View,
  scan_size: Dimensions,
) {
  require view.crop.fits(scan_size)
  require pinned == Correction { ..drawn, mask: drawn.mask.before(view, scan_size) }
  claim every task: Task {
    covered_in(reach(task, pinned), view.crop) <= covered_in(reach(task, drawn), view.size().rect())
  } by {
    seen = reach(task, pinned).after(view)
    view_keeps_count(seen, reach(task, pinned), view)
    covers_no_more(seen, view.size().rect(), reach(task, drawn), view.size().rect())
  }
}

proof fn placing_adds_no_work(pinned: Correction, placed: Correction, view: View) {
  require placed == Correction { ..pinned, mask: pinned.mask.after(view).trimmed(view.size()) }
  claim every task: Task {
    covered_in(reach(task, placed), view.size().rect())
      <= covered_in(reach(task, pinned), view.crop)
  } by {
    seen = reach(task, pinned).after(view)
    view_keeps_count(seen, reach(task, pinned), view)
    covers_no_more(reach(task, placed), view.size().rect(), seen, view.size().rect())
  }
}
