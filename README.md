# fuse

Shortens a photo repair recipe without changing a pixel. All the crops, turns and flips become one
step that goes first, the masks move with them, and neighboring tone changes become lookup tables.
So do a spot's repairs, even if you work in passes.

Build it with `stet release -o out/fuse`. Then:

    out/fuse compare examples/portrait.recipe examples/portrait.ppm
    out/fuse shorten examples/portrait.recipe 120 90 > out/short.recipe
    out/fuse apply out/short.recipe examples/portrait.ppm > out/repaired.ppm

- `compare RECIPE SCAN...` prints the shorter recipe, applies both versions to each scan, and sets
  their work side by side, with a total for an album.
- `shorten RECIPE WIDTH HEIGHT` just prints the shorter recipe for scans of that size.
- `apply RECIPE SCAN` prints the repaired scan as a PPM, in decimal text if you add `--plain`.

Scans are PPM or PGM files, plain or raw, with levels from 0 to 255. The sample's 17 steps become
these 8, which do 57% less work. Their tables are printed below them.

    size 120 90
    crop 8 8 104 74 then flip diagonal                      # lines 7, 16-17, 26
    lookup t1 t2 t3                                         # lines 4-6, 8
    lookup t4 t4 t5 inside ellipse 2 6 22 16                # lines 11-12
    contrast 1.05                                           # line 18
    mix 1.2 -0.15 -0.05  -0.08 1.13 -0.05  -0.08 -0.15 1.23  # line 21
    lookup t6                                               # lines 22-23
    gain 0.85 outside ellipse -6 -8 86 120 feather 12       # line 27
    contrast 0.95 outside ellipse -6 -8 86 120 feather 12   # line 28

## Recipes
A recipe has a step on each line, and `#` starts a comment. Positions count from 0 at the top left
of the picture as it is at that step. Each step rounds to the nearest level, with halves going up,
and clips to 0 to 255. A factor or a weight is from -1000 to 1000, with up to 4 decimals. It may
have an exponent, so `1.5e1` is 15.

| Step | What it does |
|-|-|
| `crop LEFT TOP WIDTH HEIGHT` | Keeps that rectangle. It may end with `then` and a turn or a flip. |
| `turn left`, `right` or `half` | Turns the picture. Right is clockwise. |
| `flip horizontal` or `vertical` | Swaps left with right, or top with bottom. |
| `flip diagonal` or `antidiagonal` | Swaps rows with columns. The top left corner stays put, or the top right. |
| `brightness N` | Takes a level v to v + N. |
| `gain F` | v × F |
| `contrast F` | (v − 128) × F + 128 |
| `gamma G` | 255 × (v / 255) ^ (1 / G) |
| `levels BLACK WHITE` | (v − BLACK) × 255 / (WHITE − BLACK) |
| `curve IN:OUT IN:OUT ...` | Straight lines between the points, and flat beyond the ends. |
| `invert` | 255 − v |
| `lookup T` or `lookup R G B` | Looks each level up in one table, or in one for each channel. |
| `mix` and nine weights | The old red, green and blue in the new red, then in the new green, then in the new blue. |
| `grayscale` | A mix of 0.299, 0.587 and 0.114 for every channel. |

- A step from `brightness` to `invert` may add `on red`, `on green` or `on blue`.
- Any tone change or mix may end with a mask: `inside` or `outside`, `rect` or `ellipse`, and then
  `LEFT TOP WIDTH HEIGHT`. A shape has the pixels whose centers are in it, and may hang over the edge.
  A mask may end with `feather N`, for a soft edge.
- `table NAME` and 256 levels, on one line or several, defines a table. `7*3` is 7 7 7, and `7..9`
  is 7 8 9.
- `size WIDTH HEIGHT` refuses a picture that's any other size at that step.
- A comment that holds a form feed, a vertical tab, U+0085, U+2028 or U+2029 is a mistake, and the
  recipe is refused. Some editors start a new line there, so the rest would look like a step.

## Soft edges
A hard mask can leave a seam. With `feather N`, its correction fades over about N pixels:

    gain 0.85 outside ellipse -6 -8 86 120 feather 12

N is a whole number from 0 to 1,000,000, and 0 is a hard edge. The fade lies *within* the shape, for
`outside` too, so draw the shape N pixels larger on each side than a stain that needs full strength.

- **Strength.** Take the shape, and the same outline with its frame drawn in by 1, 2, ... N pixels on
  all four sides. If D of those hold a pixel, its strength is D / (N + 1) for `inside`, and 1 minus
  that for `outside`. A frame with no width or height left holds nothing, so a small shape may never
  reach full strength. The picture's edge plays no part.
- **Pixels.** If the step would take a level from OLD to NEW without a mask, rounded and clipped, it
  now gives OLD + (NEW − OLD) × strength, rounded to the nearest level with halves going up.
- **Shortening.** A soft mask keeps its feather and its whole frame. But a correction is left out if
  its strength is 0 on every kept pixel, and loses its mask if it's 1 on them all. Neighboring tone
  changes with the same soft mask become one lookup only if no channel is changed by both, since each
  step blends and rounds by itself. So a stain's red and blue fuse, and the sample's corners don't.
- **Work.** `compare` counts a pixel as toned or mixed if its strength is above 0. It counts mask
  tests as for a hard mask, though a soft one takes longer.

## When a spot's repairs fuse
A *spot repair* is a tone change that has an `inside` mask on the kept picture, hard or soft. Two are
on the same spot if their shape and feather are the same there. These four steps become two lookups,
one for lines 1 and 3, and then one for lines 2 and 4:

    brightness 20 inside ellipse 10 10 8 8
    brightness 15 inside ellipse 40 25 6 6
    gain 1.1 on red inside ellipse 10 10 8 8
    gain 0.9 on blue inside ellipse 40 25 6 6

- Going down the recipe, a repair looks back past other spots' repairs to the latest one on its own
  spot, and joins it as a neighbor would. So soft ones join only if no channel is changed by both.
  One that can't join stays where it is, and looks no further back.
- The lookup stands where the earlier step stood, and names all its lines. Repairs that together
  leave every level alone are left out, and listed as having no effect.
- A mix, a tone change of the whole picture or one with an `outside` mask keeps two repairs apart.
  Geometry doesn't, and nor do steps that were left out: comment out all the lines that are listed
  as having no effect, and you get the same steps.
- **Where spots overlap, their order can matter,** and no pixel may change. So a repair only goes
  back past one that shares a kept pixel with it if no channel is changed by both, or if neither
  fades where their frames overlap and both orders give the same levels, as `brightness 10` and
  `brightness 20` do. If later fusing clears its way, it joins then. To be sure that overlapping
  spots fuse, finish one before you start the next.

## How long it takes
- 2,000 spots in two passes shorten within a couple of seconds, even if they overlap. The slowest
  kind found is two nests of large ellipses that all nearly touch, at about 1.6 seconds.
- **Larger piles stay slow.** A repair is checked against each one that it goes back past, so the
  time grows with the square of the number of spots. If they all overlap one another, 2,000 spots in
  ten passes take about 2 seconds, and 10,000 in two passes about 16. A scratch of 10,000 takes 1.
- If any tone changes are left out, the rest are fused again without them, which can double that.
- On a large scan, a lone tone change is applied about as quickly as a lookup with the same mask.
- `compare` only shortens again when the size changes, so list scans of one size together.

## What's proved
These hold for every recipe and scan, once they've been read.

**Your pixels**
- The shorter recipe makes exactly the same pixels as the original.
- Moving the crops, turns and flips to the front leaves each mask on the same part of the photograph,
  at the same strengths. Fusing may then reorder spot repairs, but only where no pixel changes.
- No tone change crosses a mix: each kept pixel goes through the same mixes, which are fed the same
  colors.
- Every tone change but `gamma`, and every mix, follows its formula above, with its rounding and
  clipping, and `on` leaves the other channels alone. So a curve meets its points, weights that add
  up to 1 keep grays gray, and `brightness`, `levels` and a positive `gain` or `contrast` never take
  a lighter level below a darker one.
- Soft edges follow their formulas above. A soft correction keeps each level between OLD and NEW, and
  gives OLD at strength 0 and NEW at strength 1.

**The shorter recipe**
- It never has more steps. It never moves, tones or mixes more pixels, or tests a mask on more, and
  those four counts are exact for each scan. That's work, and not time.
- Its crops, turns and flips are one step at most, which goes first.
- Nothing is left to fuse. No two tone changes in a row have the same mask, unless it's soft and both
  change the same channel, and no spot repair could still join an earlier one by the rules above.
  Two masks are only the same if they're printed alike: covering the same pixels isn't enough.
- Each correction reaches at least one kept pixel, and has no mask if it's at full strength on them
  all. Each tone change moves at least one of the 256 levels.

**The lines that its steps name**
- Only the original's steps are named, and none twice. The lines that are left out are the rest.
- The geometry step, if there is one, names all the crops, turns and flips, and nothing else.
- Each correction does to each kept pixel just what the lines that it names did, one after another.
  It names them in rising order, and the corrections keep the order of their first lines.

**Albums.** `compare` never shortens the recipe twice in a row for the same size.

**Crashes.** As long as memory lasts, no recipe's text or scan's bytes can crash the code that reads
them. Shortening a recipe and applying it always finish without a crash, unless a count of work
reaches 2^63, which would take centuries. Nothing is proved about how long they take.

The proofs stop at the steps and the pixels. They don't say that text or a file is read or written
rightly, that printing can't crash, or that the commands put the parts together rightly.

**Checked as it runs:** each recipe that's printed must read back as the same steps, and `compare`
checks the two results pixel by pixel. The limits in package.stet let the program read the files on
its command line, and write none.

**Only tested:**
- `gamma`, for each level on both sides of every gamma at which its answer changes.
- What a recipe's text and a picture's bytes mean, including the weights of `grayscale` and each
  step's line number. Which recipes and scans are refused, and the exit codes.
- That the lines that are listed as having "no effect" can be deleted from your recipe, which then
  gives the same steps. Which step, if any, names a line that changes nothing.
- That tone changes are joined from the top down, and no more of them than the rules above allow.
  One that joins no other keeps its kind and its numbers.
- That soft masks are printed with their feather and whole frame.
- That 2,000 spots in two passes shorten within 2 seconds, apart or in seven overlapping layouts,
  and that lone tone changes are as quick as lookups. The other times above were measured by hand.
- The printed notes and tables, with their sums, percentages and album totals.
- That an album doesn't hold on to the pixels or the recipes of the scans that it has finished.

test/matches_reference.py runs the built program on some 1,300 recipes, with values at the limits. It compares the
pixels, the work, the notes and which lines fuse with test/reference.py, which reads both recipes for
itself.
