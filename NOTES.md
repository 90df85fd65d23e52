# Notes

## Open questions
- SPEC.md doesn't say what happens to a color cycle whose length doesn't divide the number of arms.
  It's refused, and the message gives the lengths that fit. Nothing is trimmed or padded to fit.
- SPEC.md doesn't say what "dominate" means. Here it's the length of border that a family's
  neighbors share, and not the number of pairs, since a floret has as many barely touching
  neighbors as close ones.
- SPEC.md gives no range for the change in size. It's limited to a factor of 10 either way, since
  far beyond that, florets on a straight ray come too close for floating point to find their
  neighbors. Within it, the scales still fit with three million florets on three rays. Beyond that
  size, they may not.
- Should a selected family that never comes out on top be refused, or warned of? It's accepted in
  silence, so `--arms 55:red --arms 89:blue` has no blue, since the 55 arms are closer everywhere.
- Should a scale taper to fill a sliver? It has one margin and one rounding all round, which at tiny
  angles, such as `-n 400 -a 1`, leaves large bare patches. Tapering would fill them with points too
  fine to make.
- With no `--arms`, should a family that leads in just one inner ring be colored? It isn't, so the
  center of `-n 600 -g 0.1` gets the colors of arms that don't touch there, and looks speckled.

## Rules that must always hold
1. Every floret appears exactly once in the picture.
2. The scales fit: none overlaps another or leaves the medallion.
3. Two florets are neighbors only if their cells really share a border, at any angle.
4. Every spiral count is the index difference of real neighbors, and is never assumed from the
   angle or from Fibonacci numbers.
5. A color cycle is used on a family only if its length divides the number of arms, so there's no
   seam where the cycle meets itself.
6. A family gives one color to the whole of an arm, and its colors follow each other around the head
   in the order that I gave.

## Other rules
- Florets are numbered from 0 at the center. Floret 0 is straight above the center, and a positive
  angle turns clockwise. Degrees may have up to 16 decimal places, and are used exactly.
- Each floret adds the same multiple of the last one's area to the head.
- A floret's cell is the part of the medallion that's nearest to it. The rim is a regular polygon of
  240 sides around the head. Florets whose cells would only meet beyond it aren't neighbors.
- Nor are florets whose cells only meet at a corner. A border that's shorter than a ten-billionth of
  the head's radius counts as a corner.
- A scale fills over half of its cell. In a tapering sliver, it leaves the thin end bare.
- A ring is one floret wide, and the last takes up to half a ring more. A border counts in the ring
  of its later floret.
- Within about four rings of the rim, a border is measured as it would be if the head grew on, so
  that the rim isn't taken for a change of count. Who is a neighbor still comes from the real head.
- A ring's dominant families are its two strongest. The second counts only if it has a tenth of the
  ring's border.
- One count gives way to another in the ring on each side of the change, and beyond those while the
  weaker has over three quarters of the stronger one's border.
- With no `--arms`, the families that lead in two rings or more are colored, and so is the one that
  leads at the rim. Where a one-arm family leads, the second dominant family stands in, if there is
  one.
- A family can be selected if any two neighbors have that index difference, even if it never
  dominates. Selecting any other, or one twice, is refused.
- A cycle starts on floret 0's arm and goes clockwise. Its gaps count toward its length.
- A cycle from the palette has as many of its colors as divide the number of arms. If no two or more
  do, as with 13 or 89 arms, each arm gets its own blend of them. Blends of three colors or more go
  round the palette. Blends of two go from the first to the second, and then start again.
- A blend that looks like the last arm's is replaced by the palette's color between them. If leaving
  colors out would bring together one that the palette has twice, a cycle takes the palette's first
  colors instead, or else fewer of them.
- A family with no gaps colors its arms even where their florets don't touch, if no other selected
  family is closer. Ribbons stop there. A scale that no family colors gets `--ground`.
- `--report` ignores the options for colors, including `--arms`.
- A bad option or a refused selection exits with 2 and writes nothing. Output that can't be saved
  exits with 1. There's no limit on the floret count but memory. Running out exits with 102.
