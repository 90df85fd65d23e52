# Reviews

## 2027-01-07, after `--palette-only`

### Bug: a palette of different colors can give two arms side by side the same one

    medallion -n 100 -a lucas --arms 7 -p turquoise,skyblue,indigo --diameter 40 --enamels

**The right answer** is seven enamels, one for each arm. No cycle from this palette divides 7, and
README.md and NOTES.md say that each arm then gets a blend of its own. NOTES.md's one exception
replaces a blend that looks like the last arm's with a color *between* them, so that the arms can be
told apart. It doesn't allow the last arm's own color.

**The program** lists six enamels, with 29 scales of #40e0d0 and 14 or 15 of each other one. Floret
0's arm and the next one clockwise (floret 4's) are both exactly turquoise, so the picture shows six
arms, one of them twice as wide. There's no warning.

It also happens at the golden angle, and with no `--arms`. In `-n 200 --arms 13 -p ivory,beige,teal`
the arms of florets 0 and 8 are both #fffff0, and `-n 200 -p ivory,beige,teal` has the same pair near
the center. With `-p red,crimson,white` on 7 arms, both are #ff0000. It happened in 255 of 12,000
runs with three to five different CSS colors on a prime number of arms.

### For the owner to decide

These follow the ticket and NOTES.md, but could spoil a piece, and none gives a warning.

1. **Ribbons in the palette's last color vanish with `--palette-only`,** since that's also the
   default ground. `-n 200 --arms 34:gold,- -p teal,gold --palette-only` is solid gold. Would you
   like a warning there?
2. **With `--palette-only`, three different colors don't always keep arms apart.** In `-n 200 --arms
   13 -p ivory,beige,linen --palette-only`, four pairs of arms side by side share an enamel. Without
   the option, the bug above leaves this family no blends, so it keeps its colors. With `navy` for
   `linen`, every arm differs from the next. Should close shades take turns too?
3. **A color that's in the palette twice can make a double arm,** even with `--palette-only`, as in
   `-n 200 --arms 8 -p red,white,blue,red`. It counts once only where blends are replaced.
4. **Two colors on an odd number of arms leave one double arm.** That's the open question in
   NOTES.md. `-n 200 --arms 21 -p teal,gold --palette-only` gives 104 teal scales and 96 gold.

### What I tried, with nothing else found

- About 7,000 random heads of up to 350 florets, against a model written apart from the program.
  They included rays, near rays, negative angles and both ends of the growth's range. I compared the
  rings' counts, the traced outlines, the walls, the refusals for room and their diameters, the
  labels, the areas and the order of the colors. The picture, the template and the list agreed, and
  had only the palette's enamels with `--palette-only`.
- Some of the outlines in twelve heads of 50,000 florets, and 8,000 reports on heads of 1 to 50.
- Ten runs of a million florets, of which the slowest took 24 seconds. I didn't time the huge heads
  that the owner has said may stay slow, beyond those.
- Odd spellings and extreme values of the angle, count, growth, diameter and colors, and repeated
  options.
- Saving through a link, to a pipe, to a full disk and past a limit on file size. A refused or failed
  run left the old file as it was.
- The 24 given cases, and eight drawings in a browser.
