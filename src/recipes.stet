// A recipe for scans of one size, and what it means. The spec functions here are the model that
// both the optimizer and the code that applies a recipe are proved against.
import ./color { Change, Pixel, Strength }
import ./geometry { Dimensions, View, shown_at }
import ./masks { Mask, strength_at }

pub data Correction { change: Change, mask: Mask }

pub type Action = remap(View) | correct(Correction)

// `lines` says which lines of the restorer's recipe the step came from.
pub data Step { action: Action, lines: List<Int> }

pub type Recipe {
  pub readonly scan_size: Dimensions,
  pub readonly steps: List<Step>,
  pub readonly final_size: Dimensions,
}
  claim crops_fit(@scan_size, @steps)
  claim @final_size == size_after(@scan_size, @steps)

pub spec fn size_after(scan_size: Dimensions, steps: [Step]) -> Dimensions {
  last = steps.last() else return scan_size
  match last.action {
    :remap(view) => view.size()
    :correct(_) => size_after(scan_size, steps[..steps.size - 1])
  }
}

pub spec fn crops_fit(scan_size: Dimensions, steps: [Step]) -> Bool {
  every at in 0..steps.size {
    if steps[at].action is :remap(view) { view.crop.fits(size_after(scan_size, steps[..at])) }
  }
}

// Which pixel of the scan ends up at (x, y).
pub spec fn origin(steps: [Step], x: Int, y: Int) -> (Int, Int) {
  last = steps.last() else return (x, y)
  earlier = steps[..steps.size - 1]
  match last.action {
    :remap(view) => origin(earlier, shown_at(view, x, y).0, shown_at(view, x, y).1)
    :correct(_) => origin(earlier, x, y)
  }
}

// A change, and how much of it one pixel gets.
pub data Dose { change: Change, strength: Strength }

// What a correction does to the pixel at (x, y), which is nothing at strength 0.
pub spec fn dose_at(correction: Correction, x: Int, y: Int) -> [Dose] {
  strength = strength_at(correction.mask, x, y)
  if strength is :zero { [] } else { [Dose { change: correction.change, strength }] }
}

// The changes that are made to the pixel that ends up at (x, y), in order.
pub spec fn changes_at(steps: [Step], x: Int, y: Int) -> [Dose] {
  last = steps.last() else return []
  earlier = steps[..steps.size - 1]
  match last.action {
    :remap(view) => changes_at(earlier, shown_at(view, x, y).0, shown_at(view, x, y).1)
    :correct(correction) => changes_at(earlier, x, y) + dose_at(correction, x, y)
  }
}

// What one line of a recipe does to the pixel that ends up at (x, y).
pub spec fn changes_by(line: Int, steps: [Step], x: Int, y: Int) -> [Dose] {
  last = steps.last() else return []
  earlier = steps[..steps.size - 1]
  match last.action {
    :remap(view) => changes_by(line, earlier, shown_at(view, x, y).0, shown_at(view, x, y).1)
    :correct(correction) => if last.lines == [line] {
      dose_at(correction, x, y)
    } else {
      changes_by(line, earlier, x, y)
    }
  }
}

// The color that's left after making each change in turn.
pub spec fn color_after(changes: [Dose], color: Pixel) -> Pixel {
  last = changes.last() else return color
  last.change.apply_at(last.strength, color_after(changes[..changes.size - 1], color))
}

// Each mix among the changes, in order, with the color that it's fed.
pub spec fn mixes_fed(changes: [Dose], color: Pixel) -> [(Dose, Pixel)] {
  last = changes.last() else return []
  earlier = changes[..changes.size - 1]
  mixes_fed(earlier, color)
    + if last.change is :mix(_) { [(last, color_after(earlier, color))] } else { [] }
}

// Says that each step has one line, below that of the step before, as in a recipe that was read.
pub spec fn is_numbered(steps: [Step]) -> Bool {
  (every step in steps { step.lines.size == 1 })
    and every later in 0..steps.size, at in 0..later { steps[at].lines[0] < steps[later].lines[0] }
}

// How many times the steps say that they came from a line.
pub spec fn times_named(steps: [Step], line: Int) -> Int {
  steps.sum(step => step.lines.count_of(line))
}

// The lines that the crops, turns and flips came from, in order.
pub spec fn geometry_lines(steps: [Step]) -> [Int] {
  last = steps.last() else return []
  earlier = geometry_lines(steps[..steps.size - 1])
  if last.action is :remap(_) { earlier + last.lines } else { earlier }
}

pub fn Recipe.new(scan_size: Dimensions) -> Recipe {
  Recipe { scan_size, steps: [], final_size: scan_size }
}

pub fn Recipe.has_room_for(self, action: Action) -> Bool {
  match action {
    :remap(view) => view.crop.fits(@final_size)
    :correct(_) => true
  }
}

pub fn Recipe.add(edit self, take step: Step) {
  require @has_room_for(step.action)
  claim @steps == old @steps + [old step] and @scan_size == old @scan_size

  if step.action is :remap(view) { @final_size = view.size() }
  @steps.push(step)
}
