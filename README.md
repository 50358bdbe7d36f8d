# fuse

`fuse` is for people who restore family photographs, and who run the same long list of edits, called
a recipe, on every scan in an album. It turns that recipe into a shorter one that makes exactly the
same picture, usually with much less work. It can also apply a recipe to a scan, and show how much
work the shorter one saves.

## Shortening a recipe
Build the program from the top of this project:

    stet release -o out/fuse

The recipe in examples/stain.recipe has five steps. It adjusts a scan's brightness twice, turns it
upright, lightens an oval stain and cuts off the border:

    brightness 20
    turn right
    brightness -5
    gain 1.2 inside ellipse 58 14 22 16
    crop 4 4 82 112

This command shortens it for scans that are 120 pixels wide and 90 high:

    out/fuse shorten examples/stain.recipe 120 90

It prints a recipe of three steps, each of which names the lines that it came from:

    # Shortened from 5 steps to 3.
    size 120 90
    crop 4 4 112 82 then turn right                         # lines 2, 5
    lookup t1                                               # lines 1, 3
    gain 1.2 inside ellipse 54 10 22 16                     # line 4

    table t1 15..250 250*20

The crop and the turn have become one step, which goes first, so no work is spent on the border. The
ellipse, which is that step's *mask*, has moved so that it still covers the stain. The two changes of
brightness have been *fused* into a *lookup*, a table that gives the new level for each old one from 0
to 255. You can use this recipe in place of yours. It names its size, and refuses scans of any other.

## The commands
- `shorten RECIPE WIDTH HEIGHT` prints the shorter recipe for scans of that size.
- `apply RECIPE SCAN` prints the repaired scan as a PPM, in decimal text if you add `--plain`.
- `compare RECIPE SCAN...` prints the shorter recipe for each size of scan, applies both versions to
  each scan, and sets their work side by side, with a total for an album.

The program writes no files, so use `>` to keep what it prints. You can try all three commands on a
longer sample, whose 17 steps become 8 that do 57% less work:

    out/fuse compare examples/portrait.recipe examples/portrait.ppm
    out/fuse shorten examples/portrait.recipe 120 90 > out/short.recipe
    out/fuse apply out/short.recipe examples/portrait.ppm > out/repaired.ppm

## Recipes
A recipe has a step on each line, and `#` starts a comment. Positions count from 0 at the top left
of the picture as it is at that step. Each step rounds to the nearest level, with halves going up,
and clips to 0 to 255. A factor or a weight may have an exponent, so `1.5e1` is 15.

| Step | What it does |
|-|-|
| `crop LEFT TOP WIDTH HEIGHT` | Keeps that rectangle. It may end with `then` and a turn or a flip. |
| `turn left`, `right` or `half` | Turns the picture. Right is clockwise. |
| `flip horizontal` or `vertical` | Swaps left with right, or top with bottom. |
| `flip diagonal` or `antidiagonal` | Swaps rows with columns. The top left corner stays put, or the top right. |
| `brightness N` | Takes a level v to v + N. |
| `gain F` | v × F |
| `contrast F` | (v − 128) × F + 128 |
| `gamma G` | 255 × (v / 255) ^ (1 / G) |
| `levels BLACK WHITE` | (v − BLACK) × 255 / (WHITE − BLACK) |
| `curve IN:OUT IN:OUT ...` | Straight lines between the points, and flat beyond the ends. |
| `invert` | 255 − v |
| `lookup T` or `lookup R G B` | Looks each level up in one table, or in one for each channel. |
| `mix` and nine weights | The old red, green and blue in the new red, then in the new green, then in the new blue. |
| `grayscale` | A mix of 0.299, 0.587 and 0.114 for every channel. |

- Crops, turns and flips are *geometry*, and the steps from `brightness` to `lookup` are *tone
  changes*. A *correction* is a tone change or a mix.
- A step from `brightness` to `invert` may add `on red`, `on green` or `on blue`.
- Any tone change or mix may end with a mask: `inside` or `outside`, `rect` or `ellipse`, and then
  `LEFT TOP WIDTH HEIGHT`. A shape has the pixels whose centers are in it, and may hang over the edge.
- A hard mask can leave a seam. End it with `feather N` to make it *soft*, and its correction fades
  over about N pixels, as in `gain 0.85 outside ellipse -6 -8 86 120 feather 12`. `feather 0` is a
  hard edge. The fade lies *within* the shape, for `outside` too, so draw the shape N pixels larger
  on each side than a stain that needs full strength.
- `table NAME` and 256 levels, on one line or several, defines a table. `7*3` is 7 7 7, and `7..9`
  is 7 8 9.
- `size WIDTH HEIGHT` refuses a picture that's any other size at that step.

## What's proved
Stet's prover has shown that these hold for every recipe and scan, once they've been read.

**Your pixels**
- The shorter recipe makes exactly the same pixels as the original.
- Moving the crops, turns and flips to the front leaves each mask on the same part of the photograph,
  at the same strengths. Fusing may then reorder spot repairs, but only where no pixel changes.
- No tone change crosses a mix: each kept pixel goes through the same mixes, which are fed the same
  colors.
- Every tone change but `gamma`, and every mix, follows its formula above, with its rounding and
  clipping, and `on` leaves the other channels alone. So a curve meets its points, weights that add
  up to 1 keep grays gray, and `brightness`, `levels` and a positive `gain` or `contrast` never take
  a lighter level below a darker one.
- Soft edges follow [their formulas](#soft-edges). A soft correction keeps each level between the old
  one and the one that it would give without a mask. It gives those at strengths 0 and 1.

**The shorter recipe**
- It never has more steps. It never moves, tones or mixes more pixels, or tests a mask on more, and
  those four counts are exact for each scan. That's work, and not time.
- Its crops, turns and flips are one step at most, which goes first.
- Nothing is left that [the finer rules](#the-finer-rules) would fuse.
- Each correction reaches at least one kept pixel, and has no mask if it's at full strength on them
  all. Each tone change moves at least one of the 256 levels.

**The lines that its steps name**
- Only the original's steps are named, and none twice. The lines that are left out are the rest.
- The geometry step, if there is one, names all the crops, turns and flips, and nothing else.
- Each correction does to each kept pixel just what the lines that it names did, one after another.
  It names them in rising order, and the corrections keep the order of their first lines.

**Albums.** `compare` never shortens the recipe twice in a row for the same size.

**Crashes.** As long as memory lasts, no recipe's text or scan's bytes can crash the code that reads
them. Shortening a recipe and applying it always finish without a crash, unless a count of work
reaches 2^63, which would take centuries. Nothing is proved about how long they take.

The proofs stop at the steps and the pixels. They don't say that text or a file is read or written
rightly, that printing can't crash, or that the commands put the parts together rightly.

**Checked as it runs:** each recipe that's printed must read back as the same steps, and `compare`
checks the two results pixel by pixel. The limits in package.stet let the program read the files on
its command line, and write none.

## What's only tested
- `gamma` is tried for each level, on both sides of every gamma at which its answer changes.
- Tests check what a recipe's text and a picture's bytes mean, including the weights of `grayscale`
  and each step's line number. They also check what's refused, and the exit codes.
- The lines that are listed as having "no effect" can be deleted from your recipe, which then gives
  the same steps. Tests also check which step, if any, names a line that changes nothing.
- Tone changes are joined from the top down, and no more of them than the finer rules allow. One
  that joins no other keeps its kind and its numbers.
- Soft masks are printed with their feather and their whole frame.
- 2,000 spots in two passes shorten within 2 seconds, apart or in seven overlapping layouts, and
  lone tone changes are as quick as lookups. The other times below were measured by hand.
- The printed notes and tables are right, with their sums, percentages and album totals.
- An album doesn't hold on to the pixels or the recipes of the scans that it has finished.

test/reference.py is a slow model of these rules, which shares no code with the program.
test/matches_reference.py runs both on some 1,300 recipes, with values at the limits, and compares
the pixels, the work, the notes and which lines fuse. To check everything, run `stet prove --thorough`
and then `stet test --thorough --scripts`.

## Limits
**Recipes**
- A recipe must be UTF-8 text, even in its comments.
- A comment may not hold a form feed, a vertical tab, U+0085, U+2028 or U+2029, and a recipe with
  such a comment is refused. Some editors start a new line there, so the rest would look like a step.
- A recipe that's empty or cut short can be valid, since nothing marks its end. If `shorten` fails
  and leaves you an empty file, `apply` takes that file and prints the scan unrepaired.
- Two printed recipes that both have tables can't be joined in one file, since each names its tables
  `t1`, `t2` and so on. Apply them one after the other instead.
- A factor or a weight is from -1000 to 1000, with up to 4 decimals. A feather is a whole number
  from 0 to 1,000,000.

**Scans**
- A scan is a PPM or PGM file, plain or raw, that holds one picture whose highest level is 255. Each
  side has at most 1,000,000,000 pixels. A gray scan is read and written as color.
- A plain scan that's cut inside its last level is still read, so a final `205` may be taken as `20`.

**Time.** These times depend on the machine, and yours may take several times as long.
- 2,000 spots in two passes shorten within a couple of seconds, even if they overlap. The slowest
  kind found is two nests of large ellipses that all nearly touch, at about 1.6 seconds.
- Larger piles are slow, since the time grows with the square of the number of spots. A scratch
  that's covered by a row of 10,000 spots took 1 second on one machine, and 3 on another. Ten passes
  over 2,000 spots that all overlap took 2 seconds on the first, and 4 on the second. Two passes
  over 10,000 such spots took 16 on the first.
- If any tone changes are left out, the rest are fused again without them, which can double the time.
- `compare` shortens the recipe again whenever the size changes, so list scans of one size together.

## The finer rules
You don't need these to use the program. They say exactly what a soft edge does, why two steps did or
didn't fuse, and how work is counted.

### Soft edges
A mask with `feather N` gives each pixel a strength from 0 to 1.
- **Strength.** Take the shape, and the same outline with its frame drawn in by 1, 2, ... N pixels on
  all four sides. If D of those hold a pixel, its strength is D / (N + 1) for `inside`, and 1 minus
  that for `outside`. A frame with no width or height left holds nothing, so a small shape may never
  reach full strength. The picture's edge plays no part.
- **Pixels.** If the step would take a level from OLD to NEW without a mask, rounded and clipped, it
  now gives OLD + (NEW − OLD) × strength, rounded to the nearest level with halves going up.

### What's fused, and what's left out
- A correction is left out if its strength is 0 on every kept pixel, and loses its mask if it's 1 on
  them all. Otherwise a soft mask keeps its feather and its whole frame.
- Two tone changes are *neighbors* if only geometry, or steps that were left out, come between them,
  and their masks have the same side, shape and feather on the kept picture. Covering the same
  pixels isn't enough.
- Going down the recipe, a tone change joins the neighbor before it, which may already be a lookup.
  With a soft mask, it only does so if no channel is changed by both, since each step blends and
  rounds by itself. So a stain's red and blue fuse, and the portrait's two corner steps don't.
- The lookup stands where the earlier step stood, and names all its lines. Tone changes that together
  leave every level alone are left out, and listed as having no effect.

### When a spot's repairs fuse
A *spot repair* is a tone change that has an `inside` mask on the kept picture, hard or soft. Two are
on the same spot if their shape and feather are the same there. These four steps become two lookups,
one for lines 1 and 3, and then one for lines 2 and 4:

    brightness 20 inside ellipse 10 10 8 8
    brightness 15 inside ellipse 40 25 6 6
    gain 1.1 on red inside ellipse 10 10 8 8
    gain 0.9 on blue inside ellipse 40 25 6 6

- Going down the recipe, a repair looks back past other spots' repairs to the latest one on its own
  spot, and joins it as a neighbor would. So soft ones join only if no channel is changed by both.
  One that can't join stays where it is, and looks no further back. Nothing else is reordered.
- A mix, a tone change of the whole picture or one with an `outside` mask keeps two repairs apart.
  Geometry doesn't, and nor do steps that were left out: comment out all the lines that are listed
  as having no effect, and you get the same steps.
- **Where spots overlap, their order can matter,** and no pixel may change. So a repair only goes
  back past one that shares a kept pixel with it if no channel is changed by both, or if neither
  fades where their frames overlap and both orders give the same levels, as `brightness 10` and
  `brightness 20` do. If later fusing clears its way, it joins then. To be sure that overlapping
  spots fuse, finish one before you start the next.

### How work is counted
`compare` counts a pixel once for each step that moves, tones or mixes it, and once for each mask
that's tested on it. A pixel is toned or mixed if its strength is above 0. An `inside` mask is only
tested within its frame. A soft mask's tests count the same as a hard one's, though they take longer.
The times that it prints are measured, and vary.
