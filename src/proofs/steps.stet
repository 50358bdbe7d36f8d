// Why one lookup for two steps changes no pixel and adds no work. A correction is fused with its
// partner as if they were neighbors, and the steps that it passed are then put back one at a time.
part of optimizer

// Says that `new` does what `steps` and then a correction would, with no more work.
spec fn stands_for(
  new: [Step],
  steps: [Step],
  correction: Correction,
  scan_size: Dimensions,
) -> Bool {
  opaque
  picture = size_after(scan_size, steps)
  size_after(scan_size, new) == picture
    and (every x: Int, y: Int {
      if is_within(picture, x, y) {
        origin(new, x, y) == origin(steps, x, y)
          and act_alike(changes_at(new, x, y), changes_at(steps, x, y) + dose_at(correction, x, y))
      }
    })
    and every task: Task {
      work_of(task, scan_size, new)
        <= work_of(task, scan_size, steps) + covered_in(reach(task, correction), picture.rect())
    }
}

proof fn lookup_is_exact(first: Correction, second: Correction, both: Change) {
  require first.change.is_tone(), second.change.is_tone()
  require not (has_feather(second.mask) and share_a_channel(first.change, second.change))
  require every pixel: Pixel {
    both.apply(pixel) == second.change.apply(first.change.apply(pixel))
  }

  claim every x: Int, y: Int, pixel: Pixel {
    strength = strength_at(second.mask, x, y)
    both.apply_at(strength, pixel)
      == second.change.apply_at(strength, first.change.apply_at(strength, pixel))
  } by {
    if has_feather(second.mask) {
      color.one_blend_is_enough(
        first.change,
        second.change,
        both,
        strength_at(second.mask, x, y),
        pixel,
      )
    }
  }
}

spec fn corrected(correction: Correction, pixel: Pixel, x: Int, y: Int) -> Pixel {
  correction.change.apply_at(strength_at(correction.mask, x, y), pixel)
}

proof fn tone_comes_last(doses: [Dose], tone: Correction, x: Int, y: Int) {
  require tone.change is not :mix(_)
  claim every pixel: Pixel {
    color_after(doses + dose_at(tone, x, y), pixel)
        == corrected(tone, color_after(doses, pixel), x, y)
      and mixes_fed(doses + dose_at(tone, x, y), pixel) == mixes_fed(doses, pixel)
  }
}

proof fn passing_is_exact(
  correction: Correction,
  step: Step,
  other: Correction,
  picture: Dimensions,
  x: Int,
  y: Int,
) {
  require may_pass(correction, step, picture), step.action == :correct(other)
  require is_within(picture, x, y)
  claim correction.change is not :mix(_) and other.change is not :mix(_)
  claim every pixel: Pixel {
    corrected(correction, corrected(other, pixel, x, y), x, y)
      == corrected(other, corrected(correction, pixel, x, y), x, y)
  } by {
    (own_strength, other_strength) =
      (strength_at(correction.mask, x, y), strength_at(other.mask, x, y))
    if not share_a_channel(correction.change, other.change) {
      color.either_order_will_do(
        correction.change, own_strength, other.change, other_strength, pixel,
      )
    } else if own_strength is not :zero
        and other_strength is not :zero
        and correction.mask is :inside(spot)
        and other.mask is :inside(other_spot) {
      prove spot.frame.overlap(other_spot.frame)?.clipped(picture) is some(area)
        and is_in(area, x, y)
        and share_a_pixel(spot, other_spot, area)
      prove commute(correction.change, other.change)
      prove own_strength is :full and other_strength is :full
    }
  }
}

proof fn one_step_goes_back(
  new: [Step],
  steps: [Step],
  passed: Step,
  correction: Correction,
  scan_size: Dimensions,
) {
  picture = size_after(scan_size, steps)

  require stands_for(new, steps, correction, scan_size), may_pass(correction, passed, picture)

  claim stands_for(new + [passed], steps + [passed], correction, scan_size)

  if passed.action is :correct(other) {
    prove every x: Int, y: Int {
      if is_within(picture, x, y) {
        act_alike(
          changes_at(new, x, y) + dose_at(other, x, y),
          changes_at(steps, x, y) + dose_at(other, x, y) + dose_at(correction, x, y),
        )
      }
    } by {
      passing_is_exact(correction, passed, other, picture, x, y)
      tone_comes_last(changes_at(new, x, y), other, x, y)
      tone_comes_last(changes_at(steps, x, y), other, x, y)
      tone_comes_last(changes_at(steps, x, y), correction, x, y)
      tone_comes_last(changes_at(steps, x, y) + dose_at(other, x, y), correction, x, y)
    }
  }
}

proof fn passed_steps_go_back(
  new: [Step],
  steps: [Step],
  passed: [Step],
  correction: Correction,
  scan_size: Dimensions,
) {
  decreases passed.size
  require stands_for(new, steps, correction, scan_size)
  require every step in passed { may_pass(correction, step, size_after(scan_size, steps)) }
  claim stands_for(new + passed, steps + passed, correction, scan_size)

  if passed.last() is some(last) {
    earlier = passed[..passed.size - 1]
    passed_steps_go_back(new, steps, earlier, correction, scan_size)
    corrections_follow_on(steps, earlier, scan_size)
    one_step_goes_back(new + earlier, steps + earlier, last, correction, scan_size)
  }
}

proof fn lookup_replaces_neighbors(
  front: [Step],
  step: Step,
  first: Correction,
  second: Correction,
  both: Change,
  scan_size: Dimensions,
) {
  joined = Correction { ..first, change: both }

  require step.action == :correct(first),
    are_fusable(first, second),
    is_composed(both, first, second)

  claim every new: Step {
    if new.action == :correct(joined) {
      stands_for(front + [new], front + [step], second, scan_size)
    }
  }

  lookup_is_exact(first, second, both)
  prove every x: Int, y: Int {
    apart = changes_at(front, x, y) + dose_at(first, x, y) + dose_at(second, x, y)
    act_alike(changes_at(front, x, y) + dose_at(joined, x, y), apart)
  } by {
    tone_comes_last(changes_at(front, x, y), first, x, y)
  }
}

// Corrections add the same changes and the same work, whatever came before them.
proof fn corrections_follow_on(steps: [Step], more: [Step], scan_size: Dimensions) {
  picture = size_after(scan_size, steps)

  decreases more.size
  require are_corrections(more)

  claim size_after(scan_size, steps + more) == picture and size_after(picture, more) == picture
  claim every x: Int, y: Int {
    origin(steps + more, x, y) == origin(steps, x, y)
      and changes_at(steps + more, x, y) == changes_at(steps, x, y) + changes_at(more, x, y)
  }

  claim every task: Task {
    work_of(task, scan_size, steps + more)
      == work_of(task, scan_size, steps) + work_of(task, picture, more)
  }

  if more.last() is some(last) {
    corrections_follow_on(steps, more[..more.size - 1], scan_size)
  }
}

// What stands for the steps so far still does once the rest are added.
proof fn rest_is_equivalent(
  new: [Step],
  steps: [Step],
  step: Step,
  correction: Correction,
  rest: [Step],
  picture: Dimensions,
) {
  require stands_for(new, steps, correction, picture), step.action == :correct(correction)
  require size_after(picture, steps) == picture, are_corrections(rest)
  claim is_equivalent(new + rest, steps + [step] + rest, picture)
  claim every task: Task {
    work_of(task, picture, new + rest) <= work_of(task, picture, steps + [step] + rest)
  }

  corrections_follow_on(new, rest, picture)
  corrections_follow_on(steps + [step], rest, picture)
  prove is_equivalent(new, steps + [step], picture)
  prove every x: Int, y: Int {
    if is_within(picture, x, y) {
      act_alike(changes_at(new + rest, x, y), changes_at(steps + [step] + rest, x, y))
    }
  } by {
    alike_runs_end_alike(
      changes_at(new, x, y),
      changes_at(steps + [step], x, y),
      changes_at(rest, x, y),
    )
  }
}

proof fn alike_runs_end_alike(a: [Dose], b: [Dose], rest: [Dose]) {
  decreases rest.size
  require act_alike(a, b)
  claim act_alike(a + rest, b + rest)

  if rest.last() is some(last) { alike_runs_end_alike(a, b, rest[..rest.size - 1]) }
}

// One lookup can replace two steps, if the second may pass those in between.
proof fn lookup_replaces_pair(
  front: [Step],
  first: Step,
  passed: [Step],
  second: Step,
  rest: [Step],
  both: Step,
  picture: Dimensions,
) {
  (steps, new) = (front + [first] + passed, front + [both] + passed)

  require are_corrections(front), are_corrections(passed), are_corrections(rest)
  require is_lookup_for(both, first, second)
  require second.action is :correct(own) and every step in passed { may_pass(own, step, picture) }

  claim is_equivalent(new + rest, steps + [second] + rest, picture)
  claim is_no_worse(new + rest, steps + [second] + rest, picture)

  if first.action is :correct(earlier)
      and second.action is :correct(later)
      and both.action is :correct(lookup) {
    corrections_follow_on([], front + [first], picture)
    corrections_follow_on([], steps, picture)
    lookup_replaces_neighbors(front, first, earlier, later, lookup.change, picture)
    passed_steps_go_back(front + [both], front + [first], passed, later, picture)
    rest_is_equivalent(new, steps, second, later, rest, picture)
    lookup_keeps_lines(front, first, passed, second, rest, both, picture)
  }
}

proof fn idle_step_can_go(steps: [Step], correction: Correction, picture: Dimensions) {
  require is_idle(correction.change)
  claim stands_for(steps, steps, correction, picture)
}
