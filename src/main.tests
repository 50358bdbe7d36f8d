// These tests run the real main on a simulated machine.
import tasks
import server/scenarios { CommandResult, run_command, start_command, write_file }

const recipe = """
  brightness 100
  turn right
  gain 0.5
  invert inside rect 0 0 1 2
  crop 0 1 2 2
  """

fn with_tool(scene: fn()) {
  files = [
    ("recipe", recipe),
    ("a.pgm", "P2 3 2 255  0 10 20  30 41 250"),
    ("tiny.pgm", "P2 1 1 255 0"),
  ]
  scenarios.run(main, autostart: false, files: files.map(x => (x.0, x.1.bytes)), scene)
}

// Each of these three saves the steps as steps.recipe, and runs a command on that.
fn shortened(steps: Str, width: Int, height: Int) -> CommandResult {
  write_file("steps.recipe", steps)
  run_command("shorten steps.recipe {width} {height}")
}

fn applied(steps: Str, scan: Str) -> CommandResult {
  write_file("steps.recipe", steps)
  write_file("scan", scan)
  run_command("apply steps.recipe scan --plain")
}

fn compared(steps: Str, scan_names: Str) -> CommandResult {
  write_file("steps.recipe", steps)
  run_command("compare steps.recipe {scan_names}")
}

fn printing(lines: [Str]) -> CommandResult { CommandResult { stdout: lines.join("\n") + "\n" } }

fn refusal(message: Str) -> CommandResult {
  CommandResult { exit_code: 1, stderr: "fuse: {message}\n" }
}

// --- The three commands ---

const repaired = "P3\n2 2\n255\n184 184 184  55 55 55\n128 128 128  60 60 60\n"

test "apply prints the repaired scan" with scenarios {
  with_tool(() => {
    expect run_command("apply recipe a.pgm --plain") == CommandResult { stdout: repaired }
    write_file("turn", "turn half")
    write_file("raw.ppm", "P6 2 1 255\nabcdef")
    expect run_command("apply turn raw.ppm") == CommandResult { stdout: "P6\n2 1\n255\ndefabc" }
  })
}

test "apply follows a recipe's own tables, among other steps" with scenarios {
  steps = """
    size 2 1
    lookup negative same cap
    levels 10 210 on green
    mix 0 0 1  0 1 0  0.5 0 0
    turn left
    table negative 255..0
    table same 0..255
    table cap 0..100
      100*155
    """
  with_tool(() => {
    expect applied(steps, "P3 2 1 255 0 110 200 54 30 7\n")
      == printing(["P3\n1 2\n255", "7 26 101", "100 128 128"])
  })
}

const shorter = """
  # Shortened from 5 steps to 3.
  size 3 2
  crop 1 0 2 2 then turn right                            # lines 2, 5
  lookup t1                                               # lines 1, 3
  invert inside rect 0 0 1 1                              # line 4

  """

test "shorten prints a recipe that can be used in place of the original" with scenarios {
  with_tool(() => {
    printed = run_command("shorten recipe 3 2")
    expect printed.exit_code == 0 and printed.stdout.starts_with(shorter)
    write_file("short", printed.stdout)
    expect run_command("apply short a.pgm --plain") == CommandResult { stdout: repaired }
    expect run_command("apply short tiny.pgm")
      == refusal("tiny.pgm: short:2: the recipe is for 3 x 2, but the picture is 1 x 1")
  })
}

const stain_recipe: [u8] = embed "../examples/stain.recipe"

test "README.md's first example prints what it shows" with scenarios {
  with_tool(() => {
    expect shortened(stain_recipe.utf8_lossy(), 120, 90) == printing([
      "# Shortened from 5 steps to 3.",
      "size 120 90",
      "crop 4 4 112 82 then turn right                         # lines 2, 5",
      "lookup t1                                               # lines 1, 3",
      "gain 1.2 inside ellipse 54 10 22 16                     # line 4",
      "",
      "table t1 15..250 250*20",
    ])
  })
}

const one_scan = """
  a.pgm: both recipes make the same 2 x 2 pixels
                  original  shorter  saved
    steps                5        3    40%
    pixels moved        10        4    60%
    pixels toned        14        5    64%
    pixels mixed         0        0      -
    mask tests           2        1    50%
    all work            26       10    61%
    microseconds         0        0      -

  """

test "compare prints the shorter recipe, and the work of both" with scenarios {
  with_tool(() => {
    listing = run_command("shorten recipe 3 2").stdout
    expect run_command("compare recipe a.pgm") == CommandResult { stdout: "{listing}\n{one_scan}" }
  })
}

test "an album gets a recipe for each size and a total, even with a bad scan in it" with scenarios {
  with_tool(() => {
    write_file("wide.pgm", "P2 4 2 255  1 2 3 4  5 6 7 8")
    outcome = run_command("compare recipe a.pgm tiny.pgm wide.pgm missing a.pgm")
    lines = outcome.stdout.lines()
    expect lines.filter(line => line.starts_with("size")) == ["size 3 2", "size 4 2"]
    expect outcome.stdout.count(one_scan) == 2
    expect lines.last_items(9)[0] == "Total for 3 of 5 scans"
    expect lines.last_items(2)[0].words().list() == ["all", "work", "84", "30", "64%"]
    expect outcome.exit_code == 1
    expect outcome.stderr.lines() == [
      "fuse: tiny.pgm: recipe:5: the crop doesn't fit the picture, which is 1 x 1 at that step",
      "fuse: missing: no such file or folder",
    ]
  })
}

// --- What the shorter recipe keeps, and what it says was left out ---

test "a lone tone change keeps its pixels, its kind and its numbers" with scenarios {
  steps = "gamma 1.2\ngamma 2 on blue inside rect 1 0 2 1 feather 1\n"
  with_tool(() => {
    expect applied(steps, "P3 3 1 255 0 64 128 10 200 30 255 1 100\n")
      == printing(["P3\n3 1\n255", "0 81 144  17 208 74  255 3 145"])
    expect shortened(steps, 3, 1) == printing([
      "# Shortened from 2 steps to 2.",
      "size 3 1",
      "gamma 1.2                                               # line 1",
      "gamma 2 on blue inside rect 1 0 2 1 feather 1           # line 2",
    ])
  })
}

test "steps that have no effect are named" with scenarios {
  with_tool(() => {
    steps = "invert\ninvert\ngain 2\ngrayscale inside rect 5 5 1 1"
    expect shortened(steps, 3, 2).stdout.lines().first_items(2) == [
      "# Shortened from 4 steps to 1.",
      "# Left out, with no effect on the result: lines 1-2, 4.",
    ]
  })
}

test "flips that cancel, but that placed a mask, aren't said to have no effect" with scenarios {
  with_tool(() => {
    steps = "flip horizontal\ninvert inside rect 0 0 1 1\nflip horizontal\ngain 1 on red"
    expect shortened(steps, 3, 2).stdout.lines() == [
      "# Shortened from 4 steps to 1.",
      "# Left out, with no effect on the result: line 4.",
      "# Left out, as geometry that cancels once any masks are moved: lines 1, 3.",
      "size 3 2",
      "invert inside rect 2 0 1 1                              # line 2",
    ]
  })
}

test "turns that cancel still move a mask, and a factor loses its exponent" with scenarios {
  steps = "turn right\ngain 1.5e0 inside ellipse 1 2 3 4\nturn left\ncontrast 1\n"
  with_tool(() => {
    expect shortened(steps, 8, 6) == printing([
      "# Shortened from 4 steps to 1.",
      "# Left out, with no effect on the result: line 4.",
      "# Left out, as geometry that cancels once any masks are moved: lines 1, 3.",
      "size 8 6",
      "gain 1.5 inside ellipse 2 2 4 3                         # line 2",
    ])
  })
}

// --- Soft masks ---

test "a correction fades in from a soft rectangle's edges" with scenarios {
  with_tool(() => {
    scan = "P2\n1 8\n255\n" + "50\n".repeat(8)
    expect applied("brightness 100 inside rect -5 1 11 6 feather 2\n", scan) == printing([
      "P3\n1 8\n255", "50 50 50", "83 83 83", "117 117 117", "150 150 150", "150 150 150",
      "117 117 117", "83 83 83", "50 50 50",
    ])
  })
}

test "a clipped correction fades out into a soft ellipse" with scenarios {
  with_tool(() => {
    scan = "P2\n4 4\n255\n" + "100 100 100 100\n".repeat(4)
    expect applied("gain 3 outside ellipse 0 0 7 7 feather 1\n", scan) == printing([
      "P3\n4 4\n255",
      "255 255 255  255 255 255  178 178 178  178 178 178",
      "255 255 255  178 178 178  100 100 100  100 100 100",
      "178 178 178  100 100 100  100 100 100  100 100 100",
      "178 178 178  100 100 100  100 100 100  100 100 100",
    ])
  })
}

test "a mix in a small soft shape never reaches full strength" with scenarios {
  with_tool(() => {
    scan = "P3\n4 3\n255\n" + "202 100 50  202 100 50  202 100 50  202 100 50\n".repeat(3)
    expect applied("grayscale inside rect 0 0 3 3 feather 3\n", scan) == printing([
      "P3\n4 3\n255",
      "183 106 69  183 106 69  183 106 69  202 100 50",
      "183 106 69  164 113 88  183 106 69  202 100 50",
      "183 106 69  183 106 69  183 106 69  202 100 50",
    ])
  })
}

test "a soft mask moves whole, unless its strength is 0 or 1 on all that's kept" with scenarios {
  steps = """
    brightness 20 inside rect 1 0 5 4 feather 1
    gain 2 outside rect -1 -1 10 8 feather 2
    gamma 1.2 inside rect -1 -1 10 8 feather 2
    contrast 1.5 inside rect 0 0 8 6 feather 2
    turn right
    crop 1 2 4 5
    """
  with_tool(() => {
    expect shortened(steps, 8, 6) == printing([
      "# Shortened from 6 steps to 4.",
      "# Left out, with no effect on the result: line 2.",
      "size 8 6",
      "crop 2 1 5 4 then turn right                            # lines 5-6",
      "brightness 20 inside rect 1 -1 4 5 feather 1            # line 1",
      "gamma 1.2                                               # line 3",
      "contrast 1.5 inside rect -1 -2 6 8 feather 2            # line 4",
    ])
  })
}

test "a stain's soft red and blue corrections become one lookup" with scenarios {
  steps = """
    invert on red inside ellipse 1 1 6 4 feather 1
    invert on blue inside ellipse 1 1 6 4 feather 1
    invert on red inside ellipse 1 1 6 4 feather 1
    invert on green inside ellipse 1 1 6 4 feather 2
    invert on red inside ellipse 1 1 6 4 feather 0
    invert on blue inside ellipse 1 1 6 4
    """
  with_tool(() => {
    expect shortened(steps, 8, 6) == printing([
      "# Shortened from 6 steps to 4.",
      "size 8 6",
      "lookup t1 t2 t1 inside ellipse 1 1 6 4 feather 1        # lines 1-2",
      "invert on red inside ellipse 1 1 6 4 feather 1          # line 3",
      "invert on green inside ellipse 1 1 6 4 feather 2        # line 4",
      "lookup t1 t2 t1 inside ellipse 1 1 6 4                  # lines 5-6",
      "",
      "table t1 255..0",
      "table t2 0..255",
    ])
  })
}

// --- Spot repairs ---

test "each spot's repairs become one lookup, where the first of them stood" with scenarios {
  steps = """
    brightness 10 inside rect 0 0 3 3
    brightness 20 inside ellipse 6 3 4 4
    brightness 30 inside rect 0 5 2 2
    invert inside ellipse 6 3 4 4
    brightness 5 inside rect 0 0 3 3
    """
  with_tool(() => {
    expect shortened(steps, 12, 8) == printing([
      "# Shortened from 5 steps to 3.",
      "size 12 8",
      "lookup t1 inside rect 0 0 3 3                           # lines 1, 5",
      "lookup t2 inside ellipse 6 3 4 4                        # lines 2, 4",
      "brightness 30 inside rect 0 5 2 2                       # line 3",
      "",
      "table t1 15..255 255*15",
      "table t2 235..0 0*20",
    ])
  })
}

test "a spot's repairs fuse across the geometry that moved it" with scenarios {
  steps = """
    invert on red inside rect 1 1 3 2
    brightness 20 inside ellipse 7 4 4 3
    turn right
    invert on blue inside rect 5 1 2 3
    crop 1 1 7 10
    brightness 5 inside ellipse 0 6 3 4
    """
  with_tool(() => {
    expect shortened(steps, 12, 8) == printing([
      "# Shortened from 6 steps to 3.",
      "size 12 8",
      "crop 1 0 10 7 then turn right                           # lines 3, 5",
      "lookup t1 t2 t1 inside rect 4 0 2 3                     # lines 1, 4",
      "lookup t3 inside ellipse 0 6 3 4                        # lines 2, 6",
      "",
      "table t1 255..0",
      "table t2 0..255",
      "table t3 25..255 255*25",
    ])
  })
}

test "a spot is the same if it's the same on the kept picture" with scenarios {
  steps = """
    brightness 10 inside rect -2 -2 5 5
    gain 2 inside ellipse 6 3 4 4
    gamma 2 inside rect 20 0 3 3
    brightness -10 inside rect 0 0 3 3
    """
  with_tool(() => {
    expect shortened(steps, 12, 8) == printing([
      "# Shortened from 4 steps to 2.",
      "# Left out, with no effect on the result: line 3.",
      "size 12 8",
      "lookup t1 inside rect 0 0 3 3                           # lines 1, 4",
      "gain 2 inside ellipse 6 3 4 4                           # line 2",
      "",
      "table t1 0..245 245*10",
    ])
  })
}

test "a soft repair that can't join the latest on its spot looks no further back" with scenarios {
  steps = """
    invert on red inside ellipse 0 0 5 5 feather 1
    invert on red inside rect 7 2 5 5 feather 2
    invert on blue inside ellipse 0 0 5 5 feather 1
    brightness 9 inside rect 7 2 5 5 feather 2
    invert on green inside ellipse 0 0 5 5 feather 1
    invert on blue inside rect 7 2 5 5 feather 2
    """
  with_tool(() => {
    expect shortened(steps, 12, 8) == printing([
      "# Shortened from 6 steps to 4.",
      "size 12 8",
      "lookup t1 inside ellipse 0 0 5 5 feather 1              # lines 1, 3, 5",
      "invert on red inside rect 7 2 5 5 feather 2             # line 2",
      "brightness 9 inside rect 7 2 5 5 feather 2              # line 4",
      "invert on blue inside rect 7 2 5 5 feather 2            # line 6",
      "",
      "table t1 255..0",
    ])
  })
}

test "a mix, or a tone change of the whole picture or outside a shape, keeps repairs apart"
    with scenarios {
  steps = """
    brightness 1 inside rect 0 0 3 3
    gamma 1.1
    brightness 2 inside rect 0 0 3 3
    mix 0 1 0  1 0 0  0 0 1 inside rect 0 5 2 2
    brightness 3 inside rect 0 0 3 3
    gain 0.9 outside rect 0 0 6 6
    brightness 4 inside rect 0 0 3 3
    gain 0.8 outside rect 0 0 6 6
    """
  with_tool(() => {
    expect shortened(steps, 12, 8) == printing([
      "# Shortened from 8 steps to 8.",
      "size 12 8",
      "brightness 1 inside rect 0 0 3 3                        # line 1",
      "gamma 1.1                                               # line 2",
      "brightness 2 inside rect 0 0 3 3                        # line 3",
      "mix 0 1 0  1 0 0  0 0 1 inside rect 0 5 2 2             # line 4",
      "brightness 3 inside rect 0 0 3 3                        # line 5",
      "gain 0.9 outside rect 0 0 6 6                           # line 6",
      "brightness 4 inside rect 0 0 3 3                        # line 7",
      "gain 0.8 outside rect 0 0 6 6                           # line 8",
    ])
  })
}

test "repairs that cancel are left out, and no longer come between others" with scenarios {
  steps = """
    brightness 10
    invert inside rect 0 0 3 3
    invert inside ellipse 6 3 4 4
    invert inside rect 0 0 3 3
    invert inside ellipse 6 3 4 4
    brightness 5
    gain 2 inside rect 0 5 2 2
    """
  with_tool(() => {
    expect shortened(steps, 12, 8) == printing([
      "# Shortened from 7 steps to 2.",
      "# Left out, with no effect on the result: lines 2-5.",
      "size 12 8",
      "lookup t1                                               # lines 1, 6",
      "gain 2 inside rect 0 5 2 2                              # line 7",
      "",
      "table t1 15..255 255*15",
    ])
  })
}

test "steps that are left out don't keep a soft spot's repairs apart" with scenarios {
  steps = """
    invert on blue inside rect 4 0 6 6
    brightness 10 on red inside rect 0 0 6 6 feather 1
    invert inside rect 4 0 6 6
    invert on blue inside rect 4 0 6 6
    invert inside rect 4 0 6 6
    brightness 20 on blue inside rect 0 0 6 6 feather 1
    brightness 5 on red inside rect 0 0 6 6 feather 1
    brightness 5 on blue inside rect 0 0 6 6 feather 1
    """
  with_tool(() => {
    expect shortened(steps, 20, 8) == printing([
      "# Shortened from 8 steps to 2.",
      "# Left out, with no effect on the result: lines 1, 3-5.",
      "size 20 8",
      "lookup t1 t2 t3 inside rect 0 0 6 6 feather 1           # lines 2, 6",
      "lookup t4 t2 t4 inside rect 0 0 6 6 feather 1           # lines 7-8",
      "",
      "table t1 10..255 255*10",
      "table t2 0..255",
      "table t3 20..255 255*20",
      "table t4 5..255 255*5",
    ])
  })
}

test "a scratch's overlapping spots each become one lookup" with scenarios {
  var steps = ""
  for tone in ["brightness 20", "curve 0:0 240:240 on blue"] {
    for left in [0, 2, 4, 6] { steps.add("{tone} inside ellipse {left} 0 6 6\n") }
  }

  with_tool(() => {
    expect shortened(steps, 20, 8) == printing([
      "# Shortened from 8 steps to 4.",
      "size 20 8",
      "lookup t1 t1 t2 inside ellipse 0 0 6 6                  # lines 1, 5",
      "lookup t1 t1 t2 inside ellipse 2 0 6 6                  # lines 2, 6",
      "lookup t1 t1 t2 inside ellipse 4 0 6 6                  # lines 3, 7",
      "lookup t1 t1 t2 inside ellipse 6 0 6 6                  # lines 4, 8",
      "",
      "table t1 20..255 255*20",
      "table t2 20..240 240*35",
    ])
  })
}

test "a repair that an overlap holds back is still joined by the next on its spot" with scenarios {
  steps = """
    brightness 10 inside rect 0 0 3 3
    invert inside rect 2 2 3 3
    brightness 20 inside rect 0 0 3 3
    gain 2 inside rect 5 0 2 2
    brightness 5 inside rect 0 0 3 3
    """
  with_tool(() => {
    expect shortened(steps, 8, 6) == printing([
      "# Shortened from 5 steps to 4.",
      "size 8 6",
      "brightness 10 inside rect 0 0 3 3                       # line 1",
      "invert inside rect 2 2 3 3                              # line 2",
      "lookup t1 inside rect 0 0 3 3                           # lines 3, 5",
      "gain 2 inside rect 5 0 2 2                              # line 4",
      "",
      "table t1 25..255 255*25",
    ])
  })
}

// --- Which recipes and scans are refused ---

test "a wrong recipe or scan is refused with a reason" with scenarios {
  with_tool(() => {
    typo = "invert\nturn up"
    expect shortened(typo, 3, 2)
      == refusal("steps.recipe:2: expected left, right or half, but found 'up'")
    expect compared(typo, "a.pgm a.pgm") == shortened(typo, 3, 2)
    expect run_command("shorten recipe 2 2") == refusal(
      "a scan of 2 x 2: recipe:5: the crop doesn't fit the picture, which is 2 x 2 at that step"
    )
    expect run_command("shorten missing 3 2") == refusal("missing: no such file or folder")
    expect run_command("apply recipe missing") == refusal("missing: no such file or folder")
    expect run_command("apply recipe recipe") == refusal("recipe: it isn't a PPM or PGM picture")
  })
}

test "a wrong feather is refused with its line" with scenarios {
  with_tool(() => {
    expect shortened("invert\nbrightness 10 feather 2\n", 8, 6)
      == refusal("steps.recipe:2: expected a mask to soften, but found 'feather'")
    expect shortened("invert\nbrightness 10 inside rect 0 0 4 4 feather -1\n", 8, 6)
      == refusal("steps.recipe:2: expected a feather from 0 to 1000000, but found '-1'")
  })
}

test "a comment that could hide a step is refused with its line" with scenarios {
  with_tool(() => {
    expect shortened("invert\n# lighten\u{2028}brightness 20\n", 8, 6) == refusal(
      "steps.recipe:2: the comment holds a line separator (U+2028), which could hide a step"
    )
    expect applied("gain 2\r\n\r\ninvert # a negative\u{c}brightness 20\r\n", "P2 2 1 255 10 205\n")
      == refusal("steps.recipe:3: the comment holds a form feed (U+000C), which could hide a step")
  })
}

test "other comments, and a form feed outside one, are passed over" with scenarios {
  with_tool(() => {
    steps = "# Åland, 1952 – faded…\n\u{c}\nbrightness 20 #\tlighten\n"
    expect applied(steps, "P2 2 1 255 10 205\n")
      == printing(["P3\n2 1\n255", "30 30 30  225 225 225"])
  })
}

test "a recipe that isn't UTF-8 is refused, even if that's only in a comment" with scenarios {
  with_tool(() => {
    write_file("latin1", concat(["invert # caf", [0xe9]]))
    expect run_command("shorten latin1 8 6") == refusal("latin1: it isn't UTF-8 text")
  })
}

test "two printed recipes can't be joined if both have tables" with scenarios {
  first = "size 8 6\nlookup t1\ntable t1 255..0\n"
  second = "size 8 6\nlookup t1\ntable t1 25..255 255*25\n"
  with_tool(() => {
    expect shortened(first + second, 8, 6)
      == refusal("steps.recipe:6: expected a name that no other table has, but found 't1'")
  })
}

test "an empty recipe is valid, and so is a plain scan that's cut in its last level"
    with scenarios {
  with_tool(() => {
    expect applied("", "P2 2 1 255 10 20") == printing(["P3\n2 1\n255", "10 10 10  20 20 20"])
  })
}

test "a scan with 16 bits to a level is refused" with scenarios {
  with_tool(() => {
    expect applied("invert\n", "P2 2 1 65535 10 40000\n")
      == refusal("scan: its highest level must be 255")
  })
}

test "compare refuses a scan that isn't the size that the recipe names" with scenarios {
  with_tool(() => {
    write_file("small.pgm", "P2 2 1 255 10 205\n")
    expect compared("size 8 6\ninvert\n", "small.pgm")
      == refusal("small.pgm: steps.recipe:1: the recipe is for 8 x 6, but the picture is 2 x 1")
  })
}

test "a recipe that no scan could fit stops an album, and no scan is blamed" with scenarios {
  with_tool(() => {
    expect compared("crop 0 0 1 1\ncrop 0 0 2 1", "a.pgm tiny.pgm")
      == refusal("steps.recipe:2: the crop doesn't fit the picture, which is 1 x 1 at that step")
  })
}

test "a crop that's too large for the scans doesn't hide a mistake below it" with scenarios {
  with_tool(() => {
    expect compared("crop 0 0 9 9\nturn up", "a.pgm tiny.pgm")
      == refusal("steps.recipe:2: expected left, right or half, but found 'up'")
  })
}

// --- The command line and the output ---

test "a wrong command line exits with 2" with scenarios {
  with_tool(() => {
    for arguments in [
      "", "shorten recipe 0 2", "shorten recipe 3", "apply recipe", "compare recipe",
    ] {
      expect run_command(arguments).exit_code == 2
    }

    expect run_command("--help").stdout.contains("usage")
  })
}

test "the help doesn't call the scans optional" with scenarios {
  with_tool(() => {
    expect run_command("--help").stdout.contains("compare RECIPE SCANS...")
  })
}

test "a reader that goes away ends the tool with 141" with scenarios {
  with_tool(() => {
    process = start_command("apply recipe a.pgm")
    process.close_output()
    expect process.wait_for_exit(1m) == 141
  })
}

// --- An album's memory ---

// Any one scan in the tests below needs only a part of this.
fn main_in_little_memory() -> u8 {
  tasks.isolated(limits: tasks.Limits { memory: 4 << 20 }, () => main()) catch _ { 102 }
}

test "an album's memory doesn't grow with the number of its sizes" with scenarios {
  scenarios.run(main_in_little_memory, autostart: false, () => {
    write_file("long", "turn left\n".repeat(300))
    var command = "compare long"
    for width in 1..=40 {
      write_file("{width}.pgm", "P5 {width} 1 255\n" + "a".repeat(width))
      command.add(" {width}.pgm")
    }

    expect run_command("compare long 40.pgm").exit_code == 0
    outcome = run_command(command)
    expect outcome.exit_code == 0 and outcome.stdout.contains("Total for 40 of 40 scans")
  })
}

type ScanKind = same_size | new_size | too_narrow | cut_short

// Each has about 120 KB of pixels, so that a whole album of them is over the limit.
fn ScanKind.file(self, position: Int) -> Text {
  (width, height) = match self {
    :same_size => (200, 200)
    :new_size | :cut_short => (200, 200 + position)
    :too_narrow => (199, 200 + position)
  }

  "P6 {width} {height} 255\n" + "abc".repeat(width * height - Int(self is :cut_short))
}

test "no kind of scan leaves its pixels or its recipes in memory" with scenarios {
  kinds = [each(ScanKind.all), each(ScanKind.all)]
  scenarios.run(main_in_little_memory, autostart: false, () => {
    write_file("long", "crop 198 0 2 2\n" + "turn left\ngrayscale\ninvert\n".repeat(80))
    var command = "compare long", good = 0
    for position in 0..50 {
      kind = kinds[position % 2]
      write_file("{position}.ppm", kind.file(position))
      command.add(" {position}.ppm")
      if kind is :same_size | :new_size { good += 1 }
    }

    outcome = run_command(command)
    expect outcome.stdout.count("both recipes make the same") == good
    expect outcome.stderr.lines().size == 50 - good
  })
}
