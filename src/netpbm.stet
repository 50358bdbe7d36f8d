// Reads and writes grids of pixels as Netpbm files: PPM for color, and PGM for gray. Each has a
// plain form, with its levels in decimal, and a raw one, with a byte for each level.
import ./color { Pixel, gray }
import ./geometry { Dimensions, Side }
import ./grids { Grid }

pub table Damage | message: Str {
  not_netpbm     | "it isn't a PPM or PGM picture"
  bad_size       | "its width and height must be from 1 to 1000000000"
  bad_depth      | "its highest level must be 255"
  bad_level      | "it has a level that isn't from 0 to 255"
  too_short      | "it ends before its last pixel"
  too_long       | "it goes on after its last pixel"
}

table Format  | magic: Str | channels: Int | is_plain: Bool {
  plain_gray  | "P2"       | 1             | true
  plain_color | "P3"       | 3             | true
  raw_gray    | "P5"       | 1             | false
  raw_color   | "P6"       | 3             | false
}

const blank = ascii_set(" \t\r\n\u{b}\u{c}")
const word_end = ascii_set(" \t\r\n\u{b}\u{c}#")
const line_end = ascii_set("\r\n")

type Reader { rest: [u8] }

fn Reader.skip_comment(edit self) {
  if @rest.first() == '#' { @rest = @rest[@rest.find_in_or_end(line_end)..] }
}

// Returns the next word, which is empty at the end of the file.
fn Reader.word(edit self) -> [u8] {
  loop {
    @rest = @rest[@rest.skip(0, blank)..]
    if @rest.first() != '#' { break }
    @skip_comment()
  }

  word = @rest[..@rest.find_in_or_end(word_end)]
  @rest = @rest[word.size..]
  word
}

fn Reader.side(edit self) -> Side {
  number = @word().parse_digits(10) else fail Damage.bad_size
  Side.of(number) else fail Damage.bad_size
}

fn Reader.plain_levels(edit self) -> List<u8> {
  var levels = List<u8>()
  loop {
    word = @word()
    if word.is_empty() { return levels }
    number = word.parse_digits(10) else fail Damage.bad_level
    levels.push(u8.of(number) else fail Damage.bad_level)
  }
}

// The size is checked against the levels that are really there before any room is made for it.
fn grid_of(levels: [u8], size: Dimensions, channels: Int) -> Grid {
  if levels.size < size.area() * channels { fail Damage.too_short }
  if levels.size > size.area() * channels { fail Damage.too_long }
  Grid.filled_by(size, (x, y) => {
    at = (y * size.width + x) * channels
    if channels == 1 { return gray(levels[at]) }
    Pixel { red: levels[at], green: levels[at + 1], blue: levels[at + 2] }
  })
}

pub fn decode(bytes: [u8]) -> Grid {
  claim never panics

  var reader = Reader { rest: bytes }
  magic = reader.word()
  format = Format.all.first_where(known => known.magic.bytes == magic) else fail Damage.not_netpbm
  size = Dimensions { width: reader.side(), height: reader.side() }
  if reader.word().parse_digits(10) != 255 { fail Damage.bad_depth }
  if format.is_plain { return grid_of(reader.plain_levels(), size, format.channels) }

  // Exactly one blank ends the header. Any that follow it are levels.
  reader.skip_comment()
  if reader.rest.is_empty() { fail Damage.too_short }
  grid_of(reader.rest[1..], size, format.channels)
}

// The format asks for plain lines of at most 70 characters.
const pixels_per_line = 5

// Always writes color, since a recipe may tint a gray scan.
pub fn encode(grid: Grid, is_plain: Bool) -> List<u8> {
  format: Format = if is_plain { :plain_color } else { :raw_color }
  var bytes = copy "{format.magic}\n{grid.size.width} {grid.size.height}\n255\n".bytes
  for row in grid.rows {
    if is_plain {
      for pixels in row.chunks(pixels_per_line) {
        bytes.extend(
          pixels.map(pixel => "{pixel.red} {pixel.green} {pixel.blue}").join("  ") + "\n"
        )
      }
    } else {
      for pixel in row { bytes.extend([pixel.red, pixel.green, pixel.blue]) }
    }
  }

  bytes
}
