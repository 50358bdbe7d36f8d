// Lemmas about changes at part strength.
part of color

// Where only one of two tone changes moves each channel, blending once is the same as twice.
pub proof fn one_blend_is_enough(
  first: Change,
  second: Change,
  both: Change,
  strength: Strength,
  pixel: Pixel,
) {
  require first.is_tone(), second.is_tone(), not share_a_channel(first, second)
  require both.apply(pixel) == second.apply(first.apply(pixel))
  claim both.apply_at(strength, pixel) == second.apply_at(strength, first.apply_at(strength, pixel))

  between = first.apply_at(strength, pixel)
  prove every channel: Channel {
    level_of(both.apply_at(strength, pixel), channel)
      == level_of(second.apply_at(strength, between), channel)
  } by {
    if is_altered_by(first, channel) {
      blends_alike(both, pixel, first, pixel, strength, channel)
    } else {
      blends_alike(both, pixel, second, between, strength, channel)
    }
  }
}

proof fn blends_alike(
  a: Change,
  in_a: Pixel,
  b: Change,
  in_b: Pixel,
  strength: Strength,
  channel: Channel,
) {
  require level_of(in_a, channel) == level_of(in_b, channel)
  require level_of(a.apply(in_a), channel) == level_of(b.apply(in_b), channel)
  claim level_of(a.apply_at(strength, in_a), channel)
    == level_of(b.apply_at(strength, in_b), channel)
}

pub proof fn idle_at_any_strength(change: Change) {
  claim if is_idle(change) {
    every strength: Strength, pixel: Pixel { change.apply_at(strength, pixel) == pixel }
  }
}
