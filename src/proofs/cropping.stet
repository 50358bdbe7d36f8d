// Why moving the geometry first adds no work. A pinned correction is charged for the pixels that it
// reaches within the crop so far, and a crop can only shrink.
part of optimizer

spec fn pinned_work(task: Task, pinned: [Pinned], crop: Rect) -> Int {
  pinned.sum(each => covered_in(reach(task, each.correction), crop))
}

// What the geometry costs as one step.
spec fn view_work(task: Task, view: View, scan_size: Dimensions) -> Int {
  if task is :moving and view != View.whole(scan_size) {
    view.crop.width * view.crop.height
  } else {
    0
  }
}

proof fn cropping_adds_no_work(pinned: [Pinned], inner: Rect, outer: Rect) {
  require outer.left <= inner.left, inner.left + inner.width <= outer.left + outer.width
  require outer.top <= inner.top, inner.top + inner.height <= outer.top + outer.height
  claim every task: Task {
    pinned_work(task, pinned, inner) <= pinned_work(task, pinned, outer)
  } by {
    prove every each in pinned {
      covered_in(reach(task, each.correction), inner)
        <= covered_in(reach(task, each.correction), outer)
    } by {
      covers_no_more(reach(task, each.correction), inner, reach(task, each.correction), outer)
    }
  }
}

proof fn pinning_adds_no_work(
  drawn: Correction,
  pinned: Correction,
  view: View,
  scan_size: Dimensions,
) {
  require view.crop.fits(scan_size)
  require pinned == Correction { ..drawn, mask: drawn.mask.before(view, scan_size) }
  claim every task: Task {
    covered_in(reach(task, pinned), view.crop) <= covered_in(reach(task, drawn), view.size().rect())
  } by {
    seen = reach(task, pinned).after(view)
    view_keeps_count(seen, reach(task, pinned), view)
    covers_no_more(seen, view.size().rect(), reach(task, drawn), view.size().rect())
  }
}

proof fn placing_adds_no_work(pinned: Correction, placed: Correction, view: View) {
  require placed == Correction { ..pinned, mask: pinned.mask.after(view).trimmed(view.size()) }
  claim every task: Task {
    covered_in(reach(task, placed), view.size().rect())
      <= covered_in(reach(task, pinned), view.crop)
  } by {
    seen = reach(task, pinned).after(view)
    view_keeps_count(seen, reach(task, pinned), view)
    covers_no_more(reach(task, placed), view.size().rect(), seen, view.size().rect())
  }
}
