// What a step can do to one pixel. Every step rounds its own answer to the nearest level, with
// halves going up, and clips it to 0 to 255.
part proofs/color

pub data Pixel { red: u8, green: u8, blue: u8 }

pub type Channel = red | green | blue

// A multiplier is exact, so that it rounds the same way on every machine.
pub type Number = Decimal(4)
pub type Factor = Number where -1000 <= it <= 1000
pub type Gamma = Factor where it > 0
pub type Shift = Int where -255 <= it <= 255

// One corner of a curve, which takes the level `input` to `output`.
pub data Knot { input: u8, output: u8 }

pub type Knots = List<Knot>
  where it.size >= 2 and every i in 1..it.size { it[i - 1].input < it[i].input }

pub data Levels { black: u8, white: u8 } where black < white

// A change to a channel's level that doesn't look at the other channels.
pub type Tone =
  | brightness(Shift)
  | gain(Factor)
  | contrast(Factor)
  | gamma(Gamma)
  | levels(Levels)
  | curve(Knots)
  | invert

pub type Table = [u8; 256]
pub data Tables { red: Table, green: Table, blue: Table }

// How much of each old channel goes into one new channel.
pub data Weights { red: Factor, green: Factor, blue: Factor }
pub data Mix { red: Weights, green: Weights, blue: Weights }

pub type Change = tone(Tone, only: Channel?) | lookup(Tables) | mix(Mix)

// Far more than a factor or a feather needs, and small enough that rounding can't overflow.
const max_denominator = 1 << 30

pub data Fraction { part: Int, whole: Int } where 0 < part < whole <= max_denominator

// How much of a change a pixel gets. 0 and 1 are written in one way each, whatever the feather.
pub type Strength = zero | partial(Fraction) | full

// The number of a Factor's units that make 1.
const unit = 10_000

// Says that `level` is the fraction, rounded and clipped: the fraction is at most a half below it,
// and less than a half above it, except that 0 and 255 also take everything beyond them.
pub spec fn is_nearest(level: Int, numerator: Int, denominator: Int) -> Bool {
  (level == 0 or (2 * level - 1) * denominator <= 2 * numerator)
    and (level == 255 or 2 * numerator < (2 * level + 1) * denominator)
}

// Says that the straight line through two knots takes the level `v` to `answer`.
pub spec fn is_on_line(answer: Int, from: Knot, to: Knot, v: Int) -> Bool {
  run = to.input - from.input
  is_nearest(answer, from.output * run + (v - from.input) * (to.output - from.output), run)
}

pub spec fn is_on_curve(answer: Int, knots: [Knot], v: Int) -> Bool {
  (if knots.first() is some(first) and v <= first.input { answer == first.output })
    and (if knots.last() is some(last) and v >= last.input { answer == last.output })
    and every i in 1..knots.size {
      if knots[i - 1].input <= v <= knots[i].input { is_on_line(answer, knots[i - 1], knots[i], v) }
    }
}

// README.md's formulas, which share nothing with the code below. A factor is in ten-thousandths.
pub spec fn follows_tone(answer: Int, tone: Tone, v: Int) -> Bool {
  match tone {
    :brightness(n) => is_nearest(answer, v + n, 1)
    :gain(f) => is_nearest(answer, v * f.units, 10_000)
    :contrast(f) => is_nearest(answer, (v - 128) * f.units + 128 * 10_000, 10_000)
    :gamma(_) => true  // A proof can't follow a power of floats, so this one is left to the tests.
    :levels(levels) => is_nearest(answer, (v - levels.black) * 255, levels.white - levels.black)
    :curve(knots) => is_on_curve(answer, knots, v)
    :invert => answer == 255 - v
  }
}

pub spec fn follows_weights(answer: Int, weights: Weights, pixel: Pixel) -> Bool {
  Weights { red, green, blue } = weights
  sum = pixel.red * red.units + pixel.green * green.units + pixel.blue * blue.units
  is_nearest(answer, sum, 10_000)
}

// OLD + (NEW - OLD) x strength, where OLD is `from` and NEW is `to`.
pub spec fn follows_strength(answer: Int, from: Int, to: Int, strength: Strength) -> Bool {
  match strength {
    :zero => answer == from
    :partial(f) => is_nearest(answer, from * f.whole + (to - from) * f.part, f.whole)
    :full => answer == to
  }
}

pub spec fn level_of(pixel: Pixel, channel: Channel) -> u8 {
  match channel {
    :red => pixel.red
    :green => pixel.green
    :blue => pixel.blue
  }
}

// The level that's nearest to the fraction.
fn rounded(numerator: Int, denominator: Int) -> u8 {
  require -(1 << 40) <= numerator <= 1 << 40, 1 <= denominator <= max_denominator
  claim is_nearest(result, numerator, denominator)

  u8((2 * numerator + denominator).floor_div(2 * denominator).clamp(0, 255))
}

// A curve is straight between its knots, and flat beyond the first and the last.
fn along_curve(knots: Knots, level: u8) -> u8 {
  claim is_on_curve(result, knots, level)

  var below = knots[0]
  if level <= below.input { return below.output }

  for at, above in knots {
    invariant below == knots[max(at - 1, 0)] and below.input < level

    if level <= above.input {
      to_above = Int(above.input) - level
      from_below = Int(level) - below.input
      return rounded(below.output * to_above + above.output * from_below, to_above + from_below)
    }

    below = above
  }

  below.output
}

pub fn Tone.apply(self, level: u8) -> u8 {
  claim follows_tone(result, self, level)

  match self {
    :brightness(shift) => rounded(shift + level, 1)
    :gain(factor) => rounded(factor.units * level, unit)
    :contrast(factor) => rounded(factor.units * (Int(level) - 128) + 128 * unit, unit)
    :gamma(gamma) => {
      exact = 255.0 * (F64(level) / 255.0).pow(F64(unit) / F64(gamma.units))
      u8(exact.round().to_int_clamped(0, 255))
    }
    :levels(levels) => rounded((Int(level) - levels.black) * 255, Int(levels.white) - levels.black)
    :curve(knots) => along_curve(knots, level)
    :invert => 255 - level
  }
}

fn Weights.apply(self, pixel: Pixel) -> u8 {
  claim follows_weights(result, self, pixel)

  rounded(@red.units * pixel.red + @green.units * pixel.green + @blue.units * pixel.blue, unit)
}

pub fn Change.apply(self, pixel: Pixel) -> Pixel {
  claim never panics
  claim terminates
  claim match self {
    :tone(tone, only) => every channel: Channel {
      (before, after) = (level_of(pixel, channel), level_of(result, channel))
      if only is none or only == channel {
        after == tone.apply(before) and follows_tone(after, tone, before)
      } else {
        after == before
      }
    }
    :lookup(tables) => result.red == tables.red[pixel.red]
      and result.green == tables.green[pixel.green]
      and result.blue == tables.blue[pixel.blue]
    :mix(mix) => follows_weights(result.red, mix.red, pixel)
      and follows_weights(result.green, mix.green, pixel)
      and follows_weights(result.blue, mix.blue, pixel)
  }

  Pixel { red, green, blue } = pixel
  match self {
    :tone(tone, none) => Pixel {
      red: tone.apply(red),
      green: tone.apply(green),
      blue: tone.apply(blue),
    }
    :tone(tone, some(:red)) => Pixel { ..pixel, red: tone.apply(red) }
    :tone(tone, some(:green)) => Pixel { ..pixel, green: tone.apply(green) }
    :tone(tone, some(:blue)) => Pixel { ..pixel, blue: tone.apply(blue) }
    :lookup(tables) => Pixel {
      red: tables.red[red],
      green: tables.green[green],
      blue: tables.blue[blue],
    }
    :mix(mix) => Pixel {
      red: mix.red.apply(pixel),
      green: mix.green.apply(pixel),
      blue: mix.blue.apply(pixel),
    }
  }
}

fn blended(from: u8, to: u8, fraction: Fraction) -> u8 {
  claim follows_strength(result, from, to, :partial(fraction))
  claim min(from, to) <= result <= max(from, to)

  rounded(from * (fraction.whole - fraction.part) + to * fraction.part, fraction.whole)
}

pub fn Change.apply_at(self, strength: Strength, pixel: Pixel) -> Pixel {
  claim every channel: Channel {
    (from, to) = (level_of(pixel, channel), level_of(@apply(pixel), channel))
    follows_strength(level_of(result, channel), from, to, strength)
  }

  // A soft edge never overshoots, which would show as a halo.
  claim every channel: Channel {
    (from, to) = (level_of(pixel, channel), level_of(@apply(pixel), channel))
    min(from, to) <= level_of(result, channel) <= max(from, to)
  }

  if strength is :zero { return pixel }
  changed = @apply(pixel)
  :partial(fraction) = strength else return changed
  Pixel {
    red: blended(pixel.red, changed.red, fraction),
    green: blended(pixel.green, changed.green, fraction),
    blue: blended(pixel.blue, changed.blue, fraction),
  }
}

pub fn Change.is_tone(self) -> Bool { self is not :mix(_) }

pub fn gray(level: u8) -> Pixel { Pixel { red: level, green: level, blue: level } }

inline fn table_of(answer: fn(u8) -> u8) -> Table {
  claim every level: u8 { result[level] == answer(level) }

  var table: Table = [0; 256]
  for level in 0..256 { table[level] = answer(u8(level)) }

  table
}

pub spec fn are_tables_of(tables: Tables, change: Change) -> Bool {
  every pixel: Pixel { Change.lookup(tables).apply(pixel) == change.apply(pixel) }
}

// The tables that do what a tone change does.
pub fn Change.tables(self) -> Tables {
  require @is_tone()
  claim are_tables_of(result, self)

  match self {
    :tone(tone, only) => {
      table = table_of(level => tone.apply(level))
      unchanged = table_of(level => level)
      Tables {
        red: if only is none | some(:red) { table } else { unchanged },
        green: if only is none | some(:green) { table } else { unchanged },
        blue: if only is none | some(:blue) { table } else { unchanged },
      }
    }
    :lookup(tables) => tables
    :mix(_) => panic("it's a tone change")
  }
}

fn Tables.on(self, channel: Channel) -> read Table {
  match channel {
    :red => @red
    :green => @green
    :blue => @blue
  }
}

// Says that a change moves some level of this channel, however it's written.
pub spec fn is_altered_by(change: Change, channel: Channel) -> Bool {
  any pixel: Pixel {
    level_of(change.apply(pixel), channel) != level_of(pixel, channel)
  }
}

fn moves_a_level(table: Table) -> Bool {
  claim result == any level: u8 { table[level] != level }

  for level in 0..256 {
    if table[level] != level { return true }
  }

  false
}

// A tone change, with its tables and the channels that it alters worked out once, for comparing it
// with many others.
pub type Tabulated {
  pub readonly change: Change,
  tables: Tables,
  altered: [Bool; 3],  // In the order of Channel's cases.
  has_one_table: Bool,
}
  claim @change.is_tone() and are_tables_of(@tables, @change)
  claim every channel: Channel { @altered[Int(channel)] == is_altered_by(@change, channel) }
  claim if @has_one_table { @tables.red == @tables.green and @tables.red == @tables.blue }

pub fn Tabulated.new(change: Change) -> Tabulated {
  require change.is_tone()
  claim result.change == change

  tables = change.tables()
  proof tables_show_altering(change, tables)
  Tabulated {
    change,
    tables,
    altered: [moves_a_level(tables.red), moves_a_level(tables.green), moves_a_level(tables.blue)],
    has_one_table: tables.red == tables.green and tables.red == tables.blue,
  }
}

fn Tabulated.alters(self, channel: Channel) -> Bool {
  claim result == is_altered_by(@change, channel)

  @altered[Int(channel)]
}

// The lookup that does one tone change and then another. Each level goes through both tables, so
// the rounding and clipping between them are kept.
pub fn composed(first: Tabulated, second: Tabulated) -> Change {
  claim result is :lookup(_)
  claim every pixel: Pixel {
    result.apply(pixel) == second.change.apply(first.change.apply(pixel))
  }

  :lookup(Tables {
    red: table_of(level => second.tables.red[first.tables.red[level]]),
    green: table_of(level => second.tables.green[first.tables.green[level]]),
    blue: table_of(level => second.tables.blue[first.tables.blue[level]]),
  })
}

// Says that this is a tone change that leaves every level as it was.
pub spec fn is_idle(change: Change) -> Bool {
  change is not :mix(_) and every pixel: Pixel { change.apply(pixel) == pixel }
}

pub fn Tabulated.is_idle(self) -> Bool {
  claim result == is_idle(@change)

  not Channel.all.any(channel => @alters(channel))
}

pub spec fn share_a_channel(a: Change, b: Change) -> Bool {
  any channel: Channel { is_altered_by(a, channel) and is_altered_by(b, channel) }
}

pub fn Tabulated.shares_channel_with(self, other: Tabulated) -> Bool {
  claim result == share_a_channel(@change, other.change)

  Channel.all.any(channel => @alters(channel) and other.alters(channel))
}

// Says that two changes give the same color in either order, at full strength.
pub spec fn commute(a: Change, b: Change) -> Bool {
  every pixel: Pixel { a.apply(b.apply(pixel)) == b.apply(a.apply(pixel)) }
}

fn tables_commute(a: Table, b: Table) -> Bool {
  claim result == commute_on_levels(a, b)

  for level in 0..256 {
    if a[b[level]] != b[a[level]] { return false }
  }

  true
}

pub fn Tabulated.commutes_with(self, other: Tabulated) -> Bool {
  claim result == commute(@change, other.change) by {
    tables_show_commuting(@change, @tables, other.change, other.tables)
  }

  // This only saves time. Comparing tables is most of the work in a pile of overlapping spots, and
  // most tone changes treat the channels alike, so one comparison can answer for all three.
  if @has_one_table and other.has_one_table { return tables_commute(@tables.red, other.tables.red) }

  Channel.all.all(channel => {
    is_shared = @alters(channel) and other.alters(channel)
    not is_shared or tables_commute(@tables.on(channel), other.tables.on(channel))
  })
}

// A change that should only lighten or darken never turns the order of two levels around, as it
// would if a highlight wrapped past white.
pub proof fn highlights_stay_lighter(tone: Tone, dark: u8, light: u8) {
  require dark <= light
  require match tone {
    :brightness(_) | :levels(_) => true
    :gain(factor) | :contrast(factor) => factor >= 0
    :gamma(_) | :curve(_) | :invert => false
  }

  claim tone.apply(dark) <= tone.apply(light)
}

// A curve goes through each point that the restorer gave.
pub proof fn curve_meets_its_knots(knots: Knots, at: Int) {
  require 0 <= at < knots.size
  claim Tone.curve(knots).apply(knots[at].input) == knots[at].output
}

// Weights that add up to 1 leave every gray as it was, so rounding can't tint a gray print.
pub proof fn balanced_mix_keeps_grays(mix: Mix, level: u8) {
  require every row in [mix.red, mix.green, mix.blue] { row.red + row.green + row.blue == 1 }
  claim Change.mix(mix).apply(gray(level)) == gray(level)
}
