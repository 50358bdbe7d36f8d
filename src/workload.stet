// What counts as work, pixel by pixel. Nothing here runs: it's the model that the counts of `apply`
// and the savings of the optimizer are both proved against.
part proofs/workload

import ./geometry { Dimensions, Rect, View, is_within, shown_at }
import ./masks { Mask, Shape, is_covered }
import ./recipes { Correction, Step, size_after }

pub type Task = moving | toning | mixing | testing_mask

// The pixels that a mask is tested on. An `inside` mask is only tested within its frame.
pub spec fn tested_on(mask: Mask) -> Mask {
  match mask {
    :everywhere | :nowhere => :nowhere
    :inside(shape) => :inside(Shape { outline: :rect, frame: shape.frame })
    :outside(_) => :everywhere
  }
}

// The pixels on which a correction does a task.
pub spec fn reach(task: Task, correction: Correction) -> Mask {
  match task {
    :moving => :nowhere
    :toning => if correction.change is :mix(_) { :nowhere } else { correction.mask }
    :mixing => if correction.change is :mix(_) { correction.mask } else { :nowhere }
    :testing_mask => tested_on(correction.mask)
  }
}

pub spec fn covered_in_row(mask: Mask, y: Int, left: Int, right: Int) -> Int {
  claim result >= 0

  range_list(left, right).sum(x => Int(is_covered(mask, x, y)))
}

// How many of a rectangle's pixels a mask covers.
pub spec fn covered_in(mask: Mask, rect: Rect) -> Int {
  opaque

  claim result >= 0

  range_list(rect.top, rect.top + rect.height)
    .sum(y => covered_in_row(mask, y, rect.left, rect.left + rect.width))
}

// How many times the steps do a task to a pixel.
pub spec fn work_of(task: Task, scan_size: Dimensions, steps: [Step]) -> Int {
  claim result >= 0

  last = steps.last() else return 0
  earlier = steps[..steps.size - 1]
  work_of(task, scan_size, earlier) + match last.action {
    :remap(view) => if task is :moving { view.crop.width * view.crop.height } else { 0 }
    :correct(correction) =>
      covered_in(reach(task, correction), size_after(scan_size, earlier).rect())
  }
}
