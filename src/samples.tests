// Small generated recipes and scans. The numbers are few, so that masks often match or overlap.
import ./color { Change, Channel, Knot, Levels, Mix, Pixel, Tone, Weights }
import ./geometry { Dimensions, Orientation, Rect, View }
import ./grids { Grid }
import ./masks { Mask, Outline, Shape }
import ./recipes { Action, Correction, Recipe, Step }

pub type Small = Int where 1 <= it <= 8
pub type Near = Int where -3 <= it <= 8

pub type MaskChoice =
  | everywhere
  | as_before
  | shaped(is_inside: Bool, Outline, left: Near, top: Near, width: Small, height: Small)
  | soft(
    is_inside: Bool,
    Outline,
    left: Near,
    top: Near,
    width_less_feather: Small,
    height_less_feather: Small,
    feather: Small,
  )

// The choice for an `inside` mask, given the numbers that a recipe would have.
pub fn inside(
  outline: Outline,
  left: Near,
  top: Near,
  width: Int,
  height: Int,
  feather: Int = 0,
) -> MaskChoice {
  if feather == 0 { return :shaped(true, outline, left, top, width, height) }
  :soft(true, outline, left, top, width - feather, height - feather, feather)
}

pub type Choice =
  // Each number is 1 more than the pixels that are cut off that edge, and wraps around to fit.
  | crop(left: Small, top: Small, right: Small, bottom: Small)
  | lay(Orientation)
  | tone(Tone, Channel?, MaskChoice)
  | gentle_tone(Small, Channel?, MaskChoice)
  | mix(Small, MaskChoice)

// Most generated tones send every level to black or white, which would hide a mistake.
fn gentle_tone(number: Small) -> Tone {
  match number {
    1 => :invert
    2 => :brightness(40)
    3 => :brightness(-40)
    4 => :gain(0.7)
    5 => :contrast(1.35)
    6 => :gamma(1.8)
    7 => :levels(Levels { black: 20, white: 230 })
    else => :curve([
      Knot { input: 0, output: 30 },
      Knot { input: 90, output: 200 },
      Knot { input: 255, output: 90 },
    ])
  }
}

fn mix_of(number: Small) -> Mix {
  Mix {
    red: Weights { red: 0.3, green: if number % 2 == 0 { 0.9 } else { 0 }, blue: -0.2 },
    green: Weights { red: if number > 4 { 0.5 } else { 0 }, green: 0.5, blue: 0 },
    blue: Weights { red: 1, green: 0, blue: 0.1234 },
  }
}

fn correction_of(change: Change, choice: MaskChoice, edit mask: Mask) -> Action {
  match choice {
    :everywhere => mask = :everywhere
    :as_before => {}
    :shaped(is_inside, outline, left, top, width, height) => {
      shape = Shape { outline, frame: Rect { left, top, width, height } }
      mask = if is_inside { :inside(shape) } else { :outside(shape) }
    }
    :soft(is_inside, outline, left, top, width, height, feather) => {
      // The frame grows with the feather, so that the middle often reaches full strength.
      frame = Rect { left, top, width: width + feather, height: height + feather }
      shape = Shape { outline, frame, feather }
      mask = if is_inside { :inside(shape) } else { :outside(shape) }
    }
  }

  :correct(Correction { change, mask })
}

pub fn recipe_of(scan_size: Dimensions, choices: [Choice]) -> Recipe {
  var recipe = Recipe(scan_size), mask = Mask.everywhere
  for at, choice in choices {
    size = recipe.final_size
    action: Action = match choice {
      :crop(x, y, cut_x, cut_y) => {
        left = (x - 1) % size.width
        top = (y - 1) % size.height
        width = size.width - left - (cut_x - 1) % (size.width - left)
        height = size.height - top - (cut_y - 1) % (size.height - top)
        :remap(View { crop: Rect { left, top, width, height }, orientation: :upright })
      }
      :lay(orientation) => :remap(View { crop: size.rect(), orientation })
      :tone(tone, only, where_to) => correction_of(:tone(tone, only), where_to, edit mask)
      :gentle_tone(number, only, where_to) =>
        correction_of(:tone(gentle_tone(number), only), where_to, edit mask)
      :mix(number, where_to) => correction_of(:mix(mix_of(number)), where_to, edit mask)
    }

    recipe.add(Step { action, lines: [at + 1] })
  }

  recipe
}

// No two pixels of a scan of up to 16 by 16 are alike.
pub fn scan_of(size: Dimensions, seed: u8) -> Grid {
  Grid.filled_by(size, (x, y) => {
    n = 16 * y + x + seed
    Pixel { red: u8.wrap(37 * n), green: u8.wrap(101 * n + 50), blue: u8.wrap(255 - n) }
  })
}
