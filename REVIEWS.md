# Reviews

Since these two reviews, both bugs have been fixed, and so have the slow overlaps, the slow lone tone
change and the step that vanished into a comment. The owner chose to leave the other points as they
are.

## 2027-01-08, at a296cb6
One bug, in speed. I found no wrong pixel, wrong line note, panic or lost data.

### Bug: a scratch that's repaired in two passes takes a minute and a half to shorten
**Input.** A scratch is covered by 2,000 small hard spots in a row, each overlapping the next. The
first pass lightens each one, and the second, in the same order, caps its blue:

    awk 'BEGIN { for (p = 0; p < 2; p++) for (i = 0; i < 2000; i++)
      print (p ? "curve 0:0 240:240 on blue" : "gamma 1.2"), "inside ellipse", 2 * i, 0, 6, 6
    }' > scratch.recipe
    time tmp/main shorten scratch.recipe 6000 4000

**The right answer** is 2,000 lookups within a couple of seconds. NOTES.md says "2,000 spots,
repaired in two passes, shorten within a couple of seconds", and makes no exception for overlaps.
With the second pass's lines in reverse order, the same spots give 2,000 lookups in 0.15 s.

**What it did.** It printed the 2,000 lookups after 98 s. With `brightness 20` in place of
`gamma 1.2` it took 33 s, and halving the spots takes about a quarter of the time. An album waits
again for every scan, even of one size: `compare` with the `brightness` recipe took 88 s on three
scans of 4010 x 6, of which applying both recipes took 5 ms.

### For the owner to decide
The first three are deliberate, and NOTES.md gives them.
- **A plain scan that's cut inside its last level is read without warning.** `P2 2 1 255 10 205`,
  cut after `20`, gives 20 for 205 and exit code 0. Only the last pixel can be hurt.
- **A step can vanish into a comment.** `# lighten`, U+2028 and `brightness 20` make a recipe of 0
  steps, with exit code 0, though some editors show two lines. So do a form feed and U+0085.
- **Overlapping spots often don't fuse, and the listing doesn't say why.** On that scratch, passes
  like the ticket's, `brightness 20` and then `gain 1.1 on red`, go from 4,000 steps to 3,999. The
  pixels are right. This is the open question in NOTES.md.
- **2,000 spots that all overlap one another take 13 s.** They were hard ellipses of 200 x 200 at
  (i mod 50, i div 50), with `brightness 1` and then `brightness 2 on red`. That's also over
  NOTES.md's couple of seconds, but I doubt that a restorer would write it.

### What I tried
- test/model.py with three new seeds, and with longer recipes in passes on up to 7 overlapping spots:
  some 5,800 recipes in all. The pixels, the work, the notes and the fused lines all matched.
- 2,000 spots, hard and soft: scattered (in two passes and in ten), in a row, piled up, and undone by
  the second pass. All took about half a second or less, but for those above. `compare` found the
  same pixels for the scattered ones on a 24-megapixel scan.
- Odd numbers and exponents, tables named `on`, `size` and `1`, mixed line ends, byte order marks,
  Latin-1, UTF-16, an empty recipe, and sizes, masks and feathers at their limits.
- Scans that were cut short, doubled, 16-bit or absurdly large, with comments and CR LF in their
  headers, or with pixels that look like a comment.
- An album with links, a loop of links, a folder, odd names, repeats and bad scans among good ones.
  A full and a closed output. Piping `shorten` and `apply` into themselves through /dev/stdin.

## 2027-01-08, second review, at d8e80ba
One small new bug, in which steps fuse. I found no wrong pixel, panic or lost data. The code hasn't
changed since the review above, so its bug is still open, and matters more than this one.

### Bug: steps that are left out can still keep a soft spot's repairs apart
**Input.** Four inverts on one spot cancel. That spot overlaps a soft one, which has four repairs:

    cat > spots.recipe <<'END'
    invert on blue inside rect 4 0 6 6
    gain 1.1 on red inside rect 0 0 6 6 feather 1
    invert inside rect 4 0 6 6
    invert on blue inside rect 4 0 6 6
    invert inside rect 4 0 6 6
    gain 0.9 on blue inside rect 0 0 6 6 feather 1
    brightness 5 on red inside rect 0 0 6 6 feather 1
    brightness 5 on blue inside rect 0 0 6 6 feather 1
    END
    tmp/main shorten spots.recipe 20 8

**The right answer** is 2 lookups, for lines 2 and 6, and for lines 7-8. Lines 2 and 6 change different
channels, and all that's between them is left out. The ticket says that "steps that were left out
don't count as coming between", and README.md and NOTES.md agree. The program gives those 2 lookups
if the inverts are commented out, or moved to `rect 9 0 6 6`.

**What it did.** It listed lines 1 and 3-5 as left out, and yet gave 3 steps: line 2, lines 6-7 and
line 8. The pixels are right. It's rare: of some 400,000 random recipes on overlapping spots, with many
inverts, 2 fused differently once their left-out lines were deleted.

### For the owner to decide
- **A shorter recipe that's cut short can be applied without warning.** Cut
  `brightness 20 inside ellipse 10 10 18 18` after `20`, and it lightens the whole picture, with exit
  code 0. Of the 2,546 places to cut the sample's shorter recipe, 133 give other pixels in that way.
  And when `shorten ... > short.recipe` fails, it leaves an empty file, with which `apply` prints the
  scan unrepaired. Each is a valid recipe, since nothing marks a printed recipe's end.
- **A lone `gamma` is applied at least 10 times slower than a fused one.** `gamma 1.2` takes 2.6 s on
  a 24-megapixel scan, and 0.2 s if an idle `gain 1` follows it. A lone curve of 256 points takes 20 s
  against 1.4 s, on 115 megapixels. NOTES.md says that a lone tone change keeps its kind, but not that
  this costs time.
- **Two more kinds of overlap take over "a couple of seconds",** and are worth timing when the scratch
  above is fixed. Scanner streaks, as 1,000 columns `rect 6i 0 1 4000` and then 1,000 rows
  `rect 0 4i 6000 1`, take 7 s with passes of `brightness 3` and `brightness 2 on red`, and 17 s with
  the scratch's passes. 2,000 ellipses of 30 x 30, at random in a patch of 300 x 300, take 4 s with
  `gamma 1.2` and `gamma 1.2 on red`.
- **Two shorter recipes can't be joined into one file if both have tables,** since each names a `t1`.
  It's refused with a reason, and applying them one after the other works.

### What I tried
- 6,000 recipes with crops, turns, flips and `size` lines *between* a spot's repairs, where
  test/model.py's passes have only flips that cancel. In the half with no overlaps, the fused lines
  matched a new model of the ticket's rules. In all of them both versions gave the same pixels,
  deleting the lines with no effect changed no pixel, and shortening again changed no step.
- Every gamma from 0.01 to 5 in hundredths, on every level, against 40-digit arithmetic.
- A raw scan of 4.3 GB, and one of 115 megapixels written with `--plain` and read back. An album of
  20,000 scans in 500 sizes. Recipes of 900,000 steps (2 s), 20,000 tables (1 s), and 10,000 and 50,000
  separate spots in two passes (0.5 s and 16 s).
- Changing the recipe, and emptying, replacing and deleting scans, while `compare` was running.
- Named pipes, a writer that pauses inside a level, and a reader that waits for 40 s. File names that
  aren't UTF-8, look like options or hold control characters. Which of the recipe and the scan is
  blamed when crops and `size` lines disagree.
