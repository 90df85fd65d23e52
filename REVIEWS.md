# Reviews

## 2027-01-07, after `--palette-only`

### Bug: a palette of different colors can give two arms side by side the same one

    medallion -n 100 -a lucas --arms 7 -p turquoise,skyblue,indigo --diameter 40 --enamels

**The right answer** is seven enamels, one for each arm. No cycle from this palette divides 7, and
README.md and NOTES.md say that each arm then gets a blend of its own. NOTES.md's one exception
replaces a blend that looks like the last arm's with a color *between* them, so that the arms can be
told apart. It doesn't allow the last arm's own color.

**The program** lists six enamels, with 29 scales of #40e0d0 and 14 or 15 of each other one. Floret
0's arm and the next one clockwise (floret 4's) are both exactly turquoise, so the picture shows six
arms, one of them twice as wide. There's no warning.

It also happens at the golden angle, and with no `--arms`. In `-n 200 --arms 13 -p ivory,beige,teal`
the arms of florets 0 and 8 are both #fffff0, and `-n 200 -p ivory,beige,teal` has the same pair near
the center. With `-p red,crimson,white` on 7 arms, both are #ff0000. It happened in 255 of 12,000
runs with three to five different CSS colors on a prime number of arms.

### For the owner to decide

These follow the ticket and NOTES.md, but could spoil a piece, and none gives a warning.

1. **Ribbons in the palette's last color vanish with `--palette-only`,** since that's also the
   default ground. `-n 200 --arms 34:gold,- -p teal,gold --palette-only` is solid gold. Would you
   like a warning there?
2. **With `--palette-only`, three different colors don't always keep arms apart.** In `-n 200 --arms
   13 -p ivory,beige,linen --palette-only`, four pairs of arms side by side share an enamel. Without
   the option, the bug above leaves this family no blends, so it keeps its colors. With `navy` for
   `linen`, every arm differs from the next. Should close shades take turns too?
3. **A color that's in the palette twice can make a double arm,** even with `--palette-only`, as in
   `-n 200 --arms 8 -p red,white,blue,red`. It counts once only where blends are replaced.
4. **Two colors on an odd number of arms leave one double arm.** That's the open question in
   NOTES.md. `-n 200 --arms 21 -p teal,gold --palette-only` gives 104 teal scales and 96 gold.

### What I tried, with nothing else found

- About 7,000 random heads of up to 350 florets, against a model written apart from the program.
  They included rays, near rays, negative angles and both ends of the growth's range. I compared the
  rings' counts, the traced outlines, the walls, the refusals for room and their diameters, the
  labels, the areas and the order of the colors. The picture, the template and the list agreed, and
  had only the palette's enamels with `--palette-only`.
- Some of the outlines in twelve heads of 50,000 florets, and 8,000 reports on heads of 1 to 50.
- Ten runs of a million florets, of which the slowest took 24 seconds. I didn't time the huge heads
  that the owner has said may stay slow, beyond those.
- Odd spellings and extreme values of the angle, count, growth, diameter and colors, and repeated
  options.
- Saving through a link, to a pipe, to a full disk and past a limit on file size. A refused or failed
  run left the old file as it was.
- The 24 given cases, and eight drawings in a browser.

## 2027-01-07, a second look

The code hasn't changed since the review above, so its bug and its questions still stand.

### Bug: where florets shrink a lot toward the rim, the report misses the outer spirals

    medallion -n 200 --growth 0.1 --report

**The right answer** has 21 giving way to 55, and 55 leading at the rim. SPEC.md asks for the
families that dominate each ring and the zones where one count gives way to another, and NOTES.md
says that a ring is one floret wide, or one and a half at the rim. A model written apart from the
program finds these shares of border in the real head:

    Florets  Shares
    34-69    21 (53%), 13 (33%), 34 (13%)
    70-119   34 (55%), 21 (27%), 55 (18%)
    120-199  55 (49%), 34 (26%), 89 (25%)

No floret after 108 has a neighbor that's 21 away.

**The program** makes one ring of 166 of the 200 florets, and says that 21 leads out to the rim:

    4     34-199   74-100%  21 and 34  21 (30%), 34 (29%), 55 (21%)

That ring is nearly four times as wide as its middle floret, and over nine times as wide as its
last. 55 is in no zone, and isn't in the table of arms and cycles. With no `--arms`, the picture is
colored along the 21 arms alone, though NOTES.md says that the family that leads at the rim is
colored. There's no warning. With `-n 210`, the report does end in "34 and 55".

I tried 96 golden heads of 50 to 1,000 florets at each of nine growths. The family that leads among
the outermost florets wasn't one of the last ring's dominant two in 27 of them at growth 0.1, 11 at
0.15, one at 0.2 (`-n 100`), and none from 0.3 to 1.8.

### Smaller bug: a cycle can go round counterclockwise

    medallion -n 100 --angle -10 --arms 3:red,lime,blue -o a.svg

**The right answer** is red, lime, blue, going clockwise from floret 0 at the top. NOTES.md says that
a cycle goes clockwise in the order given (rule 6), and README.md lists that as proved, with no
exception. `--angle 10` does give that order.

**The program** gives red, blue, lime, all over the head, with no warning. Floret 1 is lime, and is
10 degrees counterclockwise of floret 0. `-n 200 --angle -45 --arms 4:red,lime,blue,white` is reversed
too. I saw it only where several of a family's arms lie along one curve, and never in a family that
dominates a ring.

### What I tried, with nothing else found

- The shares, zones, transitions and default families of 600 random heads, against the model.
- 4,000 reports, most at unusual angles, against the same heads grown three times as large, to see
  whether the rim is taken for a change of count. 8,000 more, out to both ends of the growth's range,
  for shares that aren't numbers and for golden or Lucas counts that go down.
- In 1,200 heads: warnings, the order of `--arms`, where ribbons stop, which way each family winds,
  and mirror images. Which of two families is closer is an estimate. In 46 of these heads, some
  scales took the one that's over half as far again, but none at the default angle and growth.
- 3,000 palettes of 2 to 20 colors, with and without `--palette-only`, for the cycle's length, unused
  colors, and the last arm meeting the first.
- 410 pieces at the very smallest diameter that has room, to the last digit, with walls and cutters
  from 0.05 to 10. The walls, pits, labels and suggested diameters held.
- Templates of 20,000 florets on rays, on near rays and at tiny angles (3 seconds at most), and four
  runs of 200,000 florets (5 seconds at most).
- Other spellings of colors and selections, odd and long file names, six runs saving one file at
  once, closed or full standard streams, and 24 drawings in a browser.
