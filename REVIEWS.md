# Reviews

## 2027-01-08, at a296cb6
One bug, in speed. I found no wrong pixel, wrong line note, panic or lost data.

### Bug: a scratch that's repaired in two passes takes a minute and a half to shorten
**Input.** A scratch is covered by 2,000 small hard spots in a row, each overlapping the next. The
first pass lightens each one, and the second, in the same order, caps its blue:

    awk 'BEGIN { for (p = 0; p < 2; p++) for (i = 0; i < 2000; i++)
      print (p ? "curve 0:0 240:240 on blue" : "gamma 1.2"), "inside ellipse", 2 * i, 0, 6, 6
    }' > scratch.recipe
    time tmp/main shorten scratch.recipe 6000 4000

**The right answer** is 2,000 lookups within a couple of seconds. NOTES.md says "2,000 spots,
repaired in two passes, shorten within a couple of seconds", and makes no exception for overlaps.
With the second pass's lines in reverse order, the same spots give 2,000 lookups in 0.15 s.

**What it did.** It printed the 2,000 lookups after 98 s. With `brightness 20` in place of
`gamma 1.2` it took 33 s, and halving the spots takes about a quarter of the time. An album waits
again for every scan, even of one size: `compare` with the `brightness` recipe took 88 s on three
scans of 4010 x 6, of which applying both recipes took 5 ms.

### For the owner to decide
The first three are deliberate, and NOTES.md gives them.
- **A plain scan that's cut inside its last level is read without warning.** `P2 2 1 255 10 205`,
  cut after `20`, gives 20 for 205 and exit code 0. Only the last pixel can be hurt.
- **A step can vanish into a comment.** `# lighten`, U+2028 and `brightness 20` make a recipe of 0
  steps, with exit code 0, though some editors show two lines. So do a form feed and U+0085.
- **Overlapping spots often don't fuse, and the listing doesn't say why.** On that scratch, passes
  like the ticket's, `brightness 20` and then `gain 1.1 on red`, go from 4,000 steps to 3,999. The
  pixels are right. This is the open question in NOTES.md.
- **2,000 spots that all overlap one another take 13 s.** They were hard ellipses of 200 x 200 at
  (i mod 50, i div 50), with `brightness 1` and then `brightness 2 on red`. That's also over
  NOTES.md's couple of seconds, but I doubt that a restorer would write it.

### What I tried
- test/model.py with three new seeds, and with longer recipes in passes on up to 7 overlapping spots:
  some 5,800 recipes in all. The pixels, the work, the notes and the fused lines all matched.
- 2,000 spots, hard and soft: scattered (in two passes and in ten), in a row, piled up, and undone by
  the second pass. All took about half a second or less, but for those above. `compare` found the
  same pixels for the scattered ones on a 24-megapixel scan.
- Odd numbers and exponents, tables named `on`, `size` and `1`, mixed line ends, byte order marks,
  Latin-1, UTF-16, an empty recipe, and sizes, masks and feathers at their limits.
- Scans that were cut short, doubled, 16-bit or absurdly large, with comments and CR LF in their
  headers, or with pixels that look like a comment.
- An album with links, a loop of links, a folder, odd names, repeats and bad scans among good ones.
  A full and a closed output. Piping `shorten` and `apply` into themselves through /dev/stdin.
