# Notes

## Rules that must always hold
1. The shorter recipe gives me exactly the pixels that my own does, with each step's rounding and
   clipping.
2. Each part of my photograph gets each correction at the same strength, however the crops, turns
   and flips were moved.
3. No tone change is moved across channel mixing: each mix is fed the same colors as before.
4. The shorter recipe never has more steps than mine, and never does more work.
5. The recipe that's printed is the one that was compared, and I can use it as a recipe.
6. A recipe or a scan that's wrong is refused with a reason, and my scans are never changed.
7. A soft correction never takes a level outside the span from the old level to the one that it would
   give without a mask. It gives the first at strength 0, and the second at strength 1.
8. Each step of the shorter recipe names just the lines that it came from, and no line is named twice.
9. The steps that remain keep the order of their first lines, after the geometry.
10. If I comment out all the lines that are listed as having no effect, I get the same steps, naming
    the same lines.

## Other rules
**Shortening**
- A tone change "changes" a channel if, without its mask, it would move at least one of that
  channel's 256 levels, however it's written. It's idle if it changes none.
- An idle tone change with no mask or a hard one still joins a step if it can, so `gain 2` then
  `gain 1` are one lookup that names both lines. That goes for one that has lost its soft mask too.
  One that keeps its soft mask is left out, and listed as having no effect.
- Each overlapping repair that one would go back past is judged by itself, on all 256 levels. That
  keeps apart a few that would happen to be safe, such as two faint fades on one channel.
- Mixes are never combined, since each one rounds and clips. One that touches a kept pixel always
  stays, even if it changes nothing.
- Geometry that cancels is left out. It's listed apart from what has no effect, since deleting it
  could move a mask.
- A hard rectangle is printed cut to the kept picture, and `feather 0` is never printed.

**Mistakes and failures**
- A recipe's lines end with LF, CR LF or CR. A comment that could hide a step is reported before
  any other mistake, since what it hides may be their cause.
- A crop has to fit inside the picture. It's never trimmed to fit.
- `compare` reports a scan that's unreadable or doesn't fit the recipe, and goes on with the album,
  keeping the last size's recipes. A mistake in the recipe stops it, at the first scan that can be
  read. A crop or a `size` line that no scan could fit is a mistake.
- The exit code is 1 for a bad recipe or scan, 2 for a wrong command line, and 3 for lost output.
  A closed pipe gives 141, and help that can't be written gives 101.
