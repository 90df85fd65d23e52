# Notes

## Open questions
- SPEC.md doesn't say what happens to a color cycle whose length doesn't divide the number of arms.
  It's refused, and the message gives the lengths that fit. Nothing is trimmed or padded to fit.
- SPEC.md doesn't say what "dominate" means. Here it's the length of border that a family's
  neighbors share, and not the number of pairs, since a floret has as many barely touching
  neighbors as close ones.

## Rules that must always hold
1. Every floret appears exactly once in the picture.
2. The scales fit: none overlaps another or leaves the medallion.
3. Two florets are neighbors only if their cells really share a border, at any angle.
4. Every spiral count is the index difference of real neighbors, and is never assumed from the
   angle or from Fibonacci numbers.
5. A color cycle is used on a family only if its length divides the number of arms, so there's no
   seam where the cycle meets itself.
6. A family gives one color to the whole of an arm, and its colors follow each other around the head
   in the order that I gave.
