// Applies a recipe to a grid of pixels, a step at a time, and counts the work.
import ./color { Change, Pixel }
import ./geometry { Dimensions, View, is_within, max_side, shown_at }
import ./masks { strength_at }
import ./recipes { Correction, Recipe, Step, changes_at, color_after, origin, size_after }
import ./workload { Task, covered_in, covered_in_row, reach, tested_on, work_of }

pub type Grid { pub readonly size: Dimensions, pub readonly rows: List<List<Pixel>> }
  claim @rows.size == @size.height
  claim every row in @rows { row.size == @size.width }

// Each of these counts a pixel once for each step that handles it.
pub data Work { moved: Int = 0, toned: Int = 0, mixed: Int = 0, mask_tests: Int = 0 }

pub spec fn spent_on(work: Work, task: Task) -> Int {
  match task {
    :moving => work.moved
    :toning => work.toned
    :mixing => work.mixed
    :testing_mask => work.mask_tests
  }
}

pub data Outcome { grid: Grid, work: Work }

pub fn Work.total(self) -> Int { @moved + @toned + @mixed + @mask_tests }

// A count would overflow after 2^63 pixels, which is centuries of work.
pub fn Work.add(edit self, more: Work) {
  @moved += more.moved
  @toned += more.toned
  @mixed += more.mixed
  @mask_tests += more.mask_tests
}

// Asks for the pixels a row at a time, from the top left.
pub inline fn Grid.filled_by<E>(size: Dimensions, pixel_at: fn(Int, Int) -> Pixel fails E) -> Grid {
  rows = List.filled_by(size.height, y => List.filled_by(size.width, x => pixel_at(x, y)))
  Grid { size, rows }
}

fn Grid.remapped(self, view: View) -> Grid {
  require view.crop.fits(@size)
  claim result.size == view.size()
  claim every y in 0..result.size.height, x in 0..result.size.width {
    result.rows[y][x] == @rows[shown_at(view, x, y).1][shown_at(view, x, y).0]
  }

  Grid.filled_by(view.size(), (x, y) => {
    (column, row) = view.source(x, y)
    @rows[row][column]
  })
}

spec fn corrected(correction: Correction, pixel: Pixel, x: Int, y: Int) -> Pixel {
  correction.change.apply_at(strength_at(correction.mask, x, y), pixel)
}

// Corrects the columns from `left` up to `right` of row y, and returns how many the mask covered.
fn correct_row(edit row: [Pixel], y: Int, left: Int, right: Int, correction: Correction) -> Int {
  require 0 <= left <= right <= row.size <= max_side, 0 <= y < max_side
  claim every x in 0..row.size {
    row[x]
      == if left <= x < right { corrected(correction, (old row)[x], x, y) } else { (old row)[x] }
  }

  claim result == covered_in_row(correction.mask, y, left, right)

  var covered = 0
  if correction.mask.is_soft() {
    for x in left..right {
      if correction.mask.covers(x, y) {
        row[x] = correction.change.apply_at(correction.mask.strength(x, y), row[x])
        covered += 1
      }
    }
  } else {
    // The loop above would give the same pixels, but take up to twice as long as this one.
    for x in left..right {
      if correction.mask.covers(x, y) {
        row[x] = correction.change.apply(row[x])
        covered += 1
      }
    }
  }

  covered
}

fn Grid.correct(edit self, correction: Correction, edit work: Work) {
  claim @size == old @size
  claim every y in 0..@size.height, x in 0..@size.width {
    @rows[y][x] == corrected(correction, (old @rows)[y][x], x, y)
  }

  claim every task: Task {
    spent_on(work, task)
      == spent_on(old work, task) + covered_in(reach(task, correction), @size.rect())
  }

  proof workload.bounds_lose_nothing(correction.mask, @size)
  bounds = correction.mask.bounds(@size) else return

  // With more pixels than levels, it's quicker to work out each level once.
  change: Change = if correction.change.is_tone() and bounds.width * bounds.height > 256 {
    :lookup(correction.change.tables())
  } else {
    correction.change
  }

  quickest = Correction { ..correction, change }
  var covered = 0
  for y in bounds.top..bounds.bottom() {
    invariant covered == range_list(bounds.top, y)
      .sum(row => covered_in_row(correction.mask, row, bounds.left, bounds.left + bounds.width))

    covered += correct_row(edit @rows[y], y, bounds.left, bounds.right(), quickest)
  }

  work.add(
    if correction.change.is_tone() { Work { toned: covered } } else { Work { mixed: covered } }
  )
  if correction.mask is not :everywhere {
    work.add(Work { mask_tests: bounds.width * bounds.height })
  }
}

// Says that `grid` is what the steps make of `scan`.
pub spec fn is_result(grid: Grid, steps: [Step], scan: Grid) -> Bool {
  grid.size == size_after(scan.size, steps)
    and every y in 0..grid.size.height, x in 0..grid.size.width {
      (column, row) = origin(steps, x, y)
      is_within(scan.size, column, row)
        and grid.rows[y][x] == color_after(changes_at(steps, x, y), scan.rows[row][column])
    }
}

pub fn apply(recipe: Recipe, take scan: Grid) -> Outcome {
  require scan.size == recipe.scan_size
  claim never panics except [Work.add]
  claim terminates
  claim is_result(result.grid, recipe.steps, old scan)
  claim every task: Task {
    spent_on(result.work, task) == work_of(task, recipe.scan_size, recipe.steps)
  }

  var grid = scan, work = Work {}
  for at, step in recipe.steps {
    invariant is_result(grid, recipe.steps[..at], old scan)

    match step.action {
      :remap(view) => {
        grid = grid.remapped(view)
        work.add(Work { moved: grid.size.area() })
      }
      :correct(correction) => grid.correct(correction, edit work)
    }
  }

  Outcome { grid, work }
}
