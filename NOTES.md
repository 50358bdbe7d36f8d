# Notes

## Rules that must always hold
1. The shorter recipe gives me exactly the pixels that my own does, with each step's rounding and
   clipping.
2. Each part of my photograph gets each correction at the same strength, however the crops, turns
   and flips were moved.
3. No tone change is moved across channel mixing: each mix is fed the same colors as before.
4. The shorter recipe never has more steps than mine, and never does more work.
5. The recipe that's printed is the one that was compared, and I can use it as a recipe.
6. A recipe or a scan that's wrong is refused with a reason, and my scans are never changed.
7. A soft correction never takes a level outside the span from the old level to the one that it would
   give without a mask. It gives the first at strength 0, and the second at strength 1.
8. Each step of the shorter recipe names just the lines that it came from, and no line is named twice.
9. The steps that remain keep the order of their first lines, after the geometry.
10. If I comment out all the lines that are listed as having no effect, I get the same steps, naming
    the same lines.

## Other rules
- A recipe is shortened for each size of scan. The shorter one names its size, and refuses any other.
- A mask may be soft, with a `feather` from 0 to 1,000,000. `feather 0` is a hard mask, and is printed
  without the word. Any other feather, or one without a mask, is a mistake in the recipe.
- A correction whose strength is 0 on every kept pixel is left out, even a mix, and one whose
  strength is 1 on them all loses its mask. A mix that touches one kept pixel always stays, even if
  it changes nothing.
- A hard rectangle is printed cut to the kept picture. A soft one keeps its whole frame.
- Tone changes are neighbors if only geometry, or steps that were left out, come between them, and
  their masks have the same side, shape and feather on the kept picture. Covering the same pixels
  isn't enough.
- A spot repair is a tone change that has an `inside` mask on the kept picture. Going down the
  recipe, it looks back past repairs of other spots to the latest step with its own shape and
  feather, and joins that as a neighbor would. If it can't, it stays put and looks no further.
  A mix, a tone change of the whole picture or one with an `outside` mask keeps two repairs apart.
  Nothing else is reordered.
- Each overlapping repair that one would pass is judged by itself, on all 256 levels, by README.md's
  rule. That keeps apart a few that would happen to be safe, such as two faint fades on one channel.
- A fused lookup stands where its first step stood, and names its lines in rising order.
- Repairs that an overlap kept apart still join if later fusing clears their way.
- Going down the recipe, a tone change with a soft mask joins the neighbor or fused lookup before it
  only if no channel is changed by both. So two soft `invert`s stay apart.
- A tone change "changes" a channel if, without its mask, it would move at least one of that
  channel's 256 levels, however it's written.
- An idle tone change with no mask or a hard one still joins a step if it can, so `gain 2` then
  `gain 1` are one lookup that names both lines. That goes for one that has lost its soft mask too.
  One that keeps its soft mask is left out, and listed as having no effect.
- A tone change that joins no other keeps its kind and its numbers, though tables are renamed.
- Mixes are never combined, since each one rounds and clips.
- Tone changes that together leave every level alone are left out, and so is geometry that cancels.
  That geometry is listed apart from what has no effect, since deleting it could move a mask.
- A recipe's lines end with LF, CR LF or CR. A comment that could hide a step is reported before
  any other mistake, since what it hides may be their cause.
- A recipe that isn't UTF-8 is refused, even if that's only in a comment.
- A crop has to fit inside the picture. It's never trimmed to fit.
- Work counts a pixel once for each step that moves, tones or mixes it, and once for each mask that's
  tested on it, whatever its feather. It's toned or mixed if its strength is above 0. An `inside`
  mask is only tested within its frame. Times are measured, and vary.
- `compare` reports a scan that's unreadable or doesn't fit the recipe, and goes on with the album.
  A mistake in the recipe stops it, at the first scan that can be read. A crop or a `size` line that
  no scan could fit is a mistake.
- `compare` keeps the recipes for just the last size that it compared, even past a bad scan. Its
  memory doesn't grow with the album.
- A picture's sides are at most 1,000,000,000 pixels, so that ellipses are exact. A file holds one
  picture, whose highest level is 255. A gray scan is read and written as color.
- A plain scan needn't end with a blank, so one that's cut off inside its last level is still read.
- The exit code is 1 for a bad recipe or scan, 2 for a wrong command line, and 3 for lost output.
  A closed pipe gives 141, and help that can't be written gives 101.
- The program writes no files.
