// Lemmas about tone changes: when two can share one blend at part strength, when they commute, and
// what their tables show of them.
part of color

// Where only one of two tone changes moves each channel, blending once is the same as twice.
pub proof fn one_blend_is_enough(
  first: Change,
  second: Change,
  both: Change,
  strength: Strength,
  pixel: Pixel,
) {
  require first.is_tone(), second.is_tone(), not share_a_channel(first, second)
  require both.apply(pixel) == second.apply(first.apply(pixel))
  claim both.apply_at(strength, pixel) == second.apply_at(strength, first.apply_at(strength, pixel))

  between = first.apply_at(strength, pixel)
  prove every channel: Channel {
    level_of(both.apply_at(strength, pixel), channel)
      == level_of(second.apply_at(strength, between), channel)
  } by {
    if is_altered_by(first, channel) {
      blends_alike(both, pixel, first, pixel, strength, channel)
    } else {
      blends_alike(both, pixel, second, between, strength, channel)
    }
  }
}

proof fn blends_alike(
  a: Change,
  in_a: Pixel,
  b: Change,
  in_b: Pixel,
  strength: Strength,
  channel: Channel,
) {
  require level_of(in_a, channel) == level_of(in_b, channel)
  require level_of(a.apply(in_a), channel) == level_of(b.apply(in_b), channel)
  claim level_of(a.apply_at(strength, in_a), channel)
    == level_of(b.apply_at(strength, in_b), channel)
}

// A tone change treats each channel by itself.
proof fn channel_stands_alone(change: Change, pixel: Pixel, other: Pixel, channel: Channel) {
  require change.is_tone(), level_of(pixel, channel) == level_of(other, channel)
  claim level_of(change.apply(pixel), channel) == level_of(change.apply(other), channel)
}

proof fn tables_show_altering(change: Change, tables: Tables) {
  require are_tables_of(tables, change)
  claim every channel: Channel {
    is_altered_by(change, channel) == any level: u8 { tables.on(channel)[level] != level }
  } by {
    prove every level: u8 {
      tables.on(channel)[level] == level_of(change.apply(gray(level)), channel)
    }
  }
}

spec fn commute_on_levels(a: Table, b: Table) -> Bool {
  every level: u8 { a[b[level]] == b[a[level]] }
}

proof fn tables_show_commuting(a: Change, of_a: Tables, b: Change, of_b: Tables) {
  require are_tables_of(of_a, a), are_tables_of(of_b, b)
  claim commute(a, b)
    == (commute_on_levels(of_a.red, of_b.red)
      and commute_on_levels(of_a.green, of_b.green)
      and commute_on_levels(of_a.blue, of_b.blue))

  prove every level: u8 {
    if commute(a, b) {
      of_a.red[of_b.red[level]] == of_b.red[of_a.red[level]]
        and of_a.green[of_b.green[level]] == of_b.green[of_a.green[level]]
        and of_a.blue[of_b.blue[level]] == of_b.blue[of_a.blue[level]]
    }
  } by {
    prove a.apply(b.apply(gray(level))) == b.apply(a.apply(gray(level)))
  }
}

// Tone changes that move different channels can be made in either order, at any strengths.
pub proof fn either_order_will_do(
  a: Change,
  at_a: Strength,
  b: Change,
  at_b: Strength,
  pixel: Pixel,
) {
  require a.is_tone(), b.is_tone(), not share_a_channel(a, b)
  claim a.apply_at(at_a, b.apply_at(at_b, pixel)) == b.apply_at(at_b, a.apply_at(at_a, pixel))

  (after_a, after_b) = (a.apply_at(at_a, pixel), b.apply_at(at_b, pixel))
  prove every channel: Channel {
    level_of(a.apply_at(at_a, after_b), channel) == level_of(b.apply_at(at_b, after_a), channel)
  } by {
    // Only one of them moves this channel, and it finds the same level there in either order.
    if is_altered_by(a, channel) {
      channel_stands_alone(a, after_b, pixel, channel)
      blends_alike(a, after_b, a, pixel, at_a, channel)
    } else {
      channel_stands_alone(b, after_a, pixel, channel)
      blends_alike(b, after_a, b, pixel, at_b, channel)
    }
  }
}
