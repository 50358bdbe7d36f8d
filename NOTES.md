# Notes

## Open questions about the spec
- **Must one shorter recipe fit scans of every size?** Where a crop lands after a turn or a flip
  depends on the scan's size. So a recipe is shortened once for each size in the album, and the
  shorter recipe names its size and refuses any other.
- **Does a mix that's cropped away still separate tone changes?** We say no. If its mask covers none
  of the pixels that are kept, it's left out, and the tone changes around it become neighbors. A mix
  that touches even one kept pixel always stays, even if it changes nothing.
- **What are pixels and masks?** The spec doesn't say. A pixel is 8 bits each of red, green and
  blue. A mask is the inside or the outside of a rectangle or an ellipse, with a hard edge.

## Rules that must always hold
1. The shorter recipe gives me exactly the pixels that my own does, with each step's rounding and
   clipping.
2. A mask covers the same part of my photograph, however the crops, turns and flips were moved.
3. No tone change is moved across channel mixing: each mix is fed the same colors as before.
4. The shorter recipe never has more steps than mine, and never does more work.
5. The recipe that's printed is the one that was compared, and I can use it as a recipe.
6. A recipe or a scan that's wrong is refused with a reason, and my scans are never changed.
