# Notes

## Open questions about the spec
- **Must one shorter recipe fit scans of every size?** Where a crop lands after a turn or a flip
  depends on the scan's size. So a recipe is shortened once for each size in the album, and the
  shorter recipe names its size and refuses any other.
- **Does a mix that's cropped away still separate tone changes?** We say no. If its mask covers none
  of the pixels that are kept, it's left out, and the tone changes around it become neighbors. A mix
  that touches even one kept pixel always stays, even if it changes nothing.
- **Does geometry that cancels have "no effect"?** We say no. Two flips around a masked correction
  are left out, but deleting them from the original would move the mask. So they're listed apart
  from the corrections that have no effect.
- **What are pixels and masks?** The spec doesn't say. A pixel is 8 bits each of red, green and
  blue. A mask is the inside or the outside of a rectangle or an ellipse, with a hard edge.
- **Must a plain scan end with a blank?** We say no, so that a grid can be typed by hand. But a file
  that's cut off inside its very last level is then read, with 20 in place of 205.
- **Do other line breaks end a comment?** We say no: only LF and CR do. If an editor shows a form
  feed or U+2028 as a new line, a step that follows one in a comment is passed over in silence.
- **Should masks that cover the same pixels always fuse?** We only fuse the same shape. So tone
  changes inside the left half and outside the right half stay two steps.

## Rules that must always hold
1. The shorter recipe gives me exactly the pixels that my own does, with each step's rounding and
   clipping.
2. A mask covers the same part of my photograph, however the crops, turns and flips were moved.
3. No tone change is moved across channel mixing: each mix is fed the same colors as before.
4. The shorter recipe never has more steps than mine, and never does more work.
5. The recipe that's printed is the one that was compared, and I can use it as a recipe.
6. A recipe or a scan that's wrong is refused with a reason, and my scans are never changed.

## Other rules
- Tone changes are neighbors if only geometry, or steps that were left out, come between them, and
  their masks are the same shape in the same place on the kept picture. Nothing else is reordered.
- A tone change with no neighbor keeps its kind and its numbers, though tables are renamed. Mixes
  are never combined, since each one rounds and clips.
- Tone changes that together leave every level alone are left out, and so is geometry that cancels.
- The corrections that are listed as having no effect can be deleted from the original, all together.
- A recipe's lines end with LF, CR LF or CR.
- A crop has to fit inside the picture. It's never trimmed to fit.
- Work counts a pixel once for each step that moves, tones or mixes it, and once for each mask that's
  tested on it. An `inside` mask is only tested within its frame. Times are measured, and vary.
- `compare` reports a scan that's unreadable or doesn't fit the recipe, and goes on with the album.
  A mistake in the recipe stops it, at the first scan that can be read. A crop or a `size` line that
  no scan could fit is a mistake.
- A picture's sides are at most 1,000,000,000 pixels, so that ellipses are exact. A file holds one
  picture, whose highest level is 255. A gray scan is read and written as color.
- The exit code is 1 for a bad recipe or scan, 2 for a wrong command line, and 3 for lost output.
  A closed pipe gives 141, and help that can't be written gives 101.
- The program writes no files.
