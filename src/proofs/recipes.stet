// Why a correction can be replaced or removed without disturbing the geometry below it.
part of recipes

proof fn replacing_keeps_sizes(scan_size: Dimensions, steps: [Step], at: Int, new: Step) {
  decreases steps.size
  require 0 <= at < steps.size, steps[at].action is :correct(_), new.action is :correct(_)
  require crops_fit(scan_size, steps)
  claim size_after(scan_size, steps.with_item_at(at, new)) == size_after(scan_size, steps)
  claim crops_fit(scan_size, steps.with_item_at(at, new))

  (earlier, last) = (steps[..steps.size - 1], steps[steps.size - 1])
  last_crop_fits(scan_size, earlier, last)
  prove steps == earlier + [last]
  if at < earlier.size {
    replacing_keeps_sizes(scan_size, earlier, at, new)
    prove steps.with_item_at(at, new) == earlier.with_item_at(at, new) + [last]
    last_crop_fits(scan_size, earlier.with_item_at(at, new), last)
  } else {
    prove steps.with_item_at(at, new) == earlier + [new]
    last_crop_fits(scan_size, earlier, new)
  }
}

proof fn removing_keeps_sizes(scan_size: Dimensions, steps: [Step], at: Int) {
  decreases steps.size
  require 0 <= at < steps.size, steps[at].action is :correct(_), crops_fit(scan_size, steps)
  claim size_after(scan_size, steps.without(at)) == size_after(scan_size, steps)
  claim crops_fit(scan_size, steps.without(at))

  (earlier, last) = (steps[..steps.size - 1], steps[steps.size - 1])
  last_crop_fits(scan_size, earlier, last)
  prove steps == earlier + [last]
  if at < earlier.size {
    removing_keeps_sizes(scan_size, earlier, at)
    prove steps.without(at) == earlier.without(at) + [last]
    last_crop_fits(scan_size, earlier.without(at), last)
  } else {
    prove steps.without(at) == earlier
  }
}

proof fn last_crop_fits(scan_size: Dimensions, earlier: [Step], last: Step) {
  claim crops_fit(scan_size, earlier + [last])
    == (crops_fit(scan_size, earlier)
      and if last.action is :remap(view) { view.crop.fits(size_after(scan_size, earlier)) })

  prove every at in 0..=earlier.size { (earlier + [last])[..at] == earlier[..at] }
}
