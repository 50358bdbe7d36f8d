const size = Dimensions { width: 8, height: 6 }

fn actions(text: Str) -> List<Action> { parse(text, size).steps.map(step => step.action) }

fn everywhere(change: Change) -> Action { :correct(Correction { change, mask: :everywhere }) }

fn mistake_in(text: Str) -> Text {
  _ = parse(text, size) catch Mistake(mistake) { return "{mistake.line}: {mistake.message}" }
  "no mistake"
}

test "comments, blank lines and Windows' marks are passed over, but counted" {
  recipe = parse("\u{feff}# An album\r\n\r\n  invert\t# a negative\r\nturn left", size)
  expect recipe.steps.map(step => step.lines) == [[3], [4]]
  expect actions("") == []
}

test "a comment ends at an old Mac's line ending too" {
  recipe = parse("# An album\rinvert\r\rturn left # sideways\r", size)
  expect recipe.steps.map(step => step.lines) == [[2], [4]]
}

// What a comment may be made of. Some editors start a new line at those that break. The others are
// near misses, by their code or by their last byte.
table Remark      | text: Str  | breaks: Bool {
  step            | "invert"   | false
  hash            | "#"        | false
  tab             | "\t"       | false
  file_separator  | "\u{1c}"   | false
  a_with_ring     | "\u{c5}"   | false
  hyphenation_dot | "\u{2027}" | false
  rupee           | "\u{20a8}" | false
  vertical_tab    | "\u{b}"    | true
  form_feed       | "\u{c}"    | true
  next_line       | "\u{85}"   | true
  line            | "\u{2028}" | true
  paragraph       | "\u{2029}" | true
}

type Remarks = List<Remark> where it.size <= 4

test "on any kind of line, a comment is refused if it may be shown as two, or else ignored" (
  remarks: Remarks,
) {
  plain: List<Text> = ["", "size 8 6", "table t 0..9", "10..255", "\u{c}", "lookup\u{c}t"]
  for ending in ["\n", "\r\n", "\r"] {
    for at in 0..plain.size {
      var lines = copy plain
      lines[at].add("#" + remarks.map(remark => remark.text).join(""))
      if remarks.any(remark => remark.breaks) {
        expect mistake_in(lines.join(ending)).starts_with("{at + 1}: the comment holds ")
      } else {
        expect parse(lines.join(ending), size) == parse(plain.join(ending), size)
      }
    }
  }
}

test "geometry is measured on the picture that the steps above have left" {
  expect actions("turn right\ncrop 1 2 5 6 then flip diagonal\nflip vertical") == [
    :remap(View { crop: size.rect(), orientation: :turn_right }),
    :remap(View {
      crop: Rect { left: 1, top: 2, width: 5, height: 6 },
      orientation: :flip_diagonal,
    }),
    :remap(View {
      crop: Rect { left: 0, top: 0, width: 6, height: 5 },
      orientation: :flip_vertical,
    }),
  ]
  expect parse("turn right\ncrop 0 0 8 6", size) fails Misfit { line: 2, .. }
  expect parse("crop 0 1 8 6", size) fails Misfit { line: 1, .. }
}

test "each tone change and mix" {
  expect actions("brightness -5\ngain 1.25 on blue\ncontrast +2\ngamma 0.8\nlevels 3 250") == [
    everywhere(:tone(:brightness(-5), none)),
    everywhere(:tone(:gain(1.25), :blue)),
    everywhere(:tone(:contrast(2), none)),
    everywhere(:tone(:gamma(0.8), none)),
    everywhere(:tone(:levels(Levels { black: 3, white: 250 }), none)),
  ]
  curve = Tone.curve([Knot { input: 0, output: 9 }, Knot { input: 200, output: 7 }])
  expect actions("curve 0:9 200:7 on red") == [everywhere(:tone(curve, :red))]
  expect actions("grayscale") == actions("mix" + " 0.299 0.587 0.114".repeat(3))
  expect actions("mix 1 2 3 4 5 6 7 8 9") == [
    everywhere(:mix(Mix {
      red: Weights { red: 1, green: 2, blue: 3 },
      green: Weights { red: 4, green: 5, blue: 6 },
      blue: Weights { red: 7, green: 8, blue: 9 },
    })),
  ]
}

test "a mask may hang over the edge" {
  shape = Shape { outline: :ellipse, frame: Rect { left: -2, top: 1, width: 30, height: 4 } }
  expect actions("invert on green outside ellipse -2 1 30 4")
    == [:correct(Correction { change: :tone(:invert, :green), mask: :outside(shape) })]
}

test "a mask may end with a feather, and 0 is a hard edge" {
  frame = Rect { left: 0, top: 1, width: 2, height: 3 }
  mask = Mask.inside(Shape { outline: :rect, frame, feather: 1_000_000 })
  expect actions("grayscale inside rect 0 1 2 3 feather 1000000")
    == [:correct(Correction { change: :mix(grayscale), mask })]
  expect actions("invert outside rect 0 1 2 3 feather 0") == actions("invert outside rect 0 1 2 3")
}

test "a feather needs a mask, and one whole number in range" {
  text = each(
    "invert inside rect 0 0 4 4 feather",
    "invert inside rect 0 0 4 4 feather 1000001",
    "invert inside rect 0 0 4 4 feather 1.5",
    "invert inside rect 0 0 4 4 feather 1 feather 1",
    "invert feather 1 inside rect 0 0 4 4",
    "grayscale feather 0",
    "lookup t feather 2",
    "crop 0 0 4 4 feather 2",
    "feather 2",
  )
  expect parse("table t 0..255\n{text}", size) fails Mistake { line: 2, .. }
}

test "a table may still be named feather" {
  expect actions("table feather 255..0\nlookup feather feather feather")
    == actions("table t 255..0\nlookup t")
}

test "a mistake says what was expected" {
  expect mistake_in("invert\nblur 3")
    == "2: expected a step, such as crop, turn, flip, curve or mix, but found 'blur'"
  expect mistake_in("turn") == "1: expected left, right or half, but the line ends"
  expect mistake_in("crop 0 0 0 1") == "1: expected a width from 1 to 1000000000, but found '0'"
  expect mistake_in("levels 9 9") == "1: expected a white level from 10 to 255, but found '9'"
  expect mistake_in("turn left inside rect 0 0 1 1")
    == "1: expected the end of the line, but found 'inside'"
}

test "nothing is guessed or rounded" {
  text = each(
    "gain 1.00001",
    "gain 1001",
    "gamma 0",
    "gamma -1",
    "brightness 256",
    "brightness 1.5",
    "curve 0:0",
    "curve 5:0 5:9",
    "curve 0:0 256:1",
    "mix 1 0 0",
    "grayscale on red",
    "crop -1 0 1 1",
    "crop 0 0 1 1 then",
    "invert inside blob 0 0 1 1",
    "invert on",
    "crop 0 0 1 99999999999999999999",
  )
  expect parse(text, size) fails Mistake { line: 1, .. }
}

fn table_of(output: fn(Int) -> u8) -> Table {
  var table: Table = [0; 256]
  for level in 0..256 { table[level] = output(level) }
  table
}

test "a lookup names one table or three, wherever they're defined" {
  text = "table up 0..255\nlookup up\nlookup up cut down\ntable cut 0*100\n  7 255*155\ntable down 255..0"
  up = table_of(level => u8(level))
  down = table_of(level => u8(255 - level))
  cut = table_of(level => if level < 100 { 0 } else if level == 100 { 7 } else { 255 })
  expect actions(text) == [
    everywhere(:lookup(Tables { red: up, green: up, blue: up })),
    everywhere(:lookup(Tables { red: up, green: cut, blue: down })),
  ]
}

test "a table has one name and 256 levels" {
  expect mistake_in("table a 0..200\n201..254") == "1: expected 256 levels, but the table has 255"
  expect mistake_in("table a 0..255\n0") == "1: expected 256 levels, but the table has 257"
  expect mistake_in("table a 0..200\n256")
    == "2: expected a level from 0 to 255, or a run such as 7*3 or 7..9, but found '256'"
  expect mistake_in("table a 0*256\ntable a 1*256")
    == "2: expected a name that no other table has, but found 'a'"
  expect parse(
    "table a 0..255 {each("0*0", "0*257", "0*", "1..", "..1", "1..2..3")}",
    size,
  ) fails Mistake { line: 1, .. }
  expect mistake_in("lookup b") == "1: expected the name of a table, but found 'b'"
  expect mistake_in("table a 0*256\nlookup a a")
    == "2: expected the name of a table, but the line ends"
}

test "a recipe that names a size refuses any other" {
  expect actions("size 8 6") == []
  expect parse("size 6 8", size) fails Misfit {
    line: 1,
    message: "the recipe is for 6 x 8, but the picture is 8 x 6",
  }
}

type Tiny = Int where 1 <= it <= 3

// The lines that have to do with the picture's size, and one that's always wrong.
type SizingLine =
  | crop(left: Tiny, width: Tiny, height: Tiny)
  | crop_past_any_scan
  | size(Tiny, Tiny)
  | crop_and_turn(Tiny, Tiny)
  | turn
  | typo

type SizingLines = List<SizingLine> where it.size <= 5

fn SizingLine.written(self) -> Text {
  match self {
    :crop(left, width, height) => "crop {left - 1} 0 {width} {height}"
    :crop_past_any_scan => "crop 1 0 {max_side} 1"
    :size(width, height) => "size {width} {height}"
    :crop_and_turn(width, height) => "crop 0 0 {width} {height} then turn right"
    :turn => "turn left"
    :typo => "blur"
  }
}

type Blamed = nobody | the_scan | the_recipe(Mistake)

fn blamed(text: Str, width: Int, height: Int) -> Blamed {
  _ = parse(text, Dimensions { width, height }) catch e {
    return match e {
      Misfit(_) => :the_scan
      Mistake(mistake) => :the_recipe(mistake)
    }
  }

  :nobody
}

test "a scan is only blamed if another would do, and a mistake is the same for all" (
  lines: SizingLines,
) {
  text = lines.map(line => line.written()).join("\n")
  var verdicts = List<Blamed>()
  for width in 1..=5 {
    for height in 1..=5 { verdicts.push(blamed(text, width, height)) }
  }

  if verdicts.has(:nobody) {
    expect verdicts.all(verdict => verdict is :nobody | :the_scan)
  } else {
    expect verdicts.all(verdict => verdict is :the_recipe(_) and verdict == verdicts[0])
  }
}
