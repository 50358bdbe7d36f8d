// Why each shorter step names the lines that it came from, and why they stay in order.
part of optimizer

// Changes that act alike can stand in for each other after any others.
proof fn runs_follow_on(a: [Dose], b: [Dose], pixel: Pixel) {
  decreases b.size
  claim color_after(a + b, pixel) == color_after(b, color_after(a, pixel))
  claim mixes_fed(a + b, pixel) == mixes_fed(a, pixel) + mixes_fed(b, color_after(a, pixel))

  if b.last() is some(last) { runs_follow_on(a, b[..b.size - 1], pixel) }
}

proof fn lookup_does_its_lines(
  both: Step,
  a: Step,
  b: Step,
  original: [Step],
  picture: Dimensions,
) {
  require is_lookup_for(both, a, b)
  require does_its_lines(a, original, picture), does_its_lines(b, original, picture)
  claim does_its_lines(both, original, picture)

  if a.action is :correct(first)
      and b.action is :correct(second)
      and both.action is :correct(joined) {
    lookup_is_exact(first, second, joined.change)
    prove every x: Int, y: Int {
      if is_within(picture, x, y) {
        act_alike(dose_at(joined, x, y), changes_by_all(both.lines, original, x, y))
      }
    } by {
      (by_a, by_b) =
        (changes_by_all(a.lines, original, x, y), changes_by_all(b.lines, original, x, y))
      prove changes_by_all(both.lines, original, x, y) == by_a + by_b
      prove act_alike(dose_at(first, x, y), by_a) and act_alike(dose_at(second, x, y), by_b)
      tone_comes_last([], first, x, y)
      tone_comes_last([], second, x, y)
      tone_comes_last([], joined, x, y)
      prove every pixel: Pixel {
        color_after(by_a + by_b, pixel) == corrected(joined, pixel, x, y)
          and mixes_fed(by_a + by_b, pixel) == []
      } by {
        runs_follow_on(by_a, by_b, pixel)
      }
    }
  }
}

spec fn has_other_mask(step: Step, mask: Mask) -> Bool {
  step.action is :correct(correction) and correction.mask != mask
}

proof fn lookup_keeps_lines(
  front: [Step],
  first: Step,
  passed: [Step],
  second: Step,
  rest: [Step],
  both: Step,
  picture: Dimensions,
) {
  (steps, new) = (front + [first] + passed + [second] + rest, front + [both] + passed + rest)

  require is_lookup_for(both, first, second)
  require second.action is :correct(own) and every step in passed { has_other_mask(step, own.mask) }

  claim if is_in_order(steps) { is_in_order(new) }
  claim every original: List<Step> {
    if comes_from(steps, original, picture) { comes_from(new, original, picture) }
  } by {
    lookup_does_its_lines(both, first, second, original, picture)
  }
}

proof fn leaving_out_keeps_order(front: [Step], step: Step, rest: [Step]) {
  claim if is_in_order(front + [step] + rest) { is_in_order(front + rest) }
}
