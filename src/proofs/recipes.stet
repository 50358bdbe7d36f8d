// Why a correction can be replaced or removed without disturbing the geometry below it.
part of recipes

proof fn replacing_keeps_sizes(scan_size: Dimensions, steps: [Step], at: Int, new: Step) {
  decreases steps.size
  require 0 <= at < steps.size, steps[at].action is :correct(_), new.action is :correct(_)
  require crops_fit(scan_size, steps)
  claim size_after(scan_size, steps.with_item_at(at, new)) == size_after(scan_size, steps)
  claim crops_fit(scan_size, steps.with_item_at(at, new))

  (earlier, last) = (steps[..steps.size - 1], steps[steps.size - 1])
  if at < earlier.size { replacing_keeps_sizes(scan_size, earlier, at, new) }
}

proof fn removing_keeps_sizes(scan_size: Dimensions, steps: [Step], at: Int) {
  decreases steps.size
  require 0 <= at < steps.size, steps[at].action is :correct(_), crops_fit(scan_size, steps)
  claim size_after(scan_size, steps.without(at)) == size_after(scan_size, steps)
  claim crops_fit(scan_size, steps.without(at))

  (earlier, last) = (steps[..steps.size - 1], steps[steps.size - 1])
  if at < earlier.size { removing_keeps_sizes(scan_size, earlier, at) }
}
