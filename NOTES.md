# Notes

## Open questions
- With `--palette-only`, a palette of two colors that has one of them twice is refused on an odd
  number of arms only where it would get blends, as `teal,gold,teal` would on 13. On 21 it's a cycle
  of three, and close shades such as `ivory,beige,ivory` get no blends, so those keep their wide
  arms. Would you rather have them refused too?
- In a head of just two florets with a growth of about 6.1 to 8.3, both centers are within one
  width, but a ring that held both would be up to 1.72 widths wide. Rule 11 wins there, so each
  floret has a ring of its own, though you asked for no change at a growth of 1 or more. It only
  affects the report. Is that all right?
- "Side by side" (rule 5) is taken to mean next in the clockwise order. Where several arms lie along
  each of several curves, a curve's last arm also touches its first, and they can share an enamel,
  as florets 12 and 14 do in `-n 60 -a 177 --arms 14 -p red,lime,blue`. I've only seen such a family
  dominate a ring in tiny heads at a growth of 0.1. Should it be refused?

## Rules that must always hold
1. Every floret appears exactly once in the picture, the template and the list, with the same shape
   and enamel in each.
2. The scales fit: none overlaps another or leaves the medallion.
3. Two florets are neighbors only if their cells really share a border, at any angle.
4. Every spiral count is the index difference of real neighbors, and is never assumed from the
   angle or from Fibonacci numbers.
5. A color cycle is used on a family only if its length divides the number of arms, and no cycle
   meets itself in a seam. A palette of three or more colors, all different, never gives two arms of
   a family that are side by side the same enamel.
6. A family gives one color to the whole of an arm, and its colors go clockwise in the order that I
   gave, at any angle.
7. When a picture, a template or a list is made, every family that I select either colors a scale or
   is named in a warning, and never both.
8. A warning never changes the output or the exit status, and never appears in the SVG or the list.
9. With `--wall`, the metal between two scales is never thinner than I asked, to within 0.001 mm, as
   written in the picture and the template.
10. With `--palette-only`, the picture, the template and the list have no enamel that isn't in my
    palette.
11. No ring is more than one and a half times as wide as its narrowest floret.

## Other rules
- Florets are numbered from 0 at the center. Floret 0 is straight above the center, and a positive
  angle turns clockwise. Degrees may have up to 16 decimal places, and are used exactly.
- Each floret adds the same multiple of the last one's area to the head.
- A floret's cell is the part of the medallion that's nearest to it. The rim is a regular polygon of
  240 sides around the head. Florets whose cells would only meet beyond it aren't neighbors.
- Nor are florets whose cells only meet at a corner. A border that's shorter than a ten-billionth of
  the head's radius counts as a corner.
- Without `--wall`, a scale fills over half of its cell. It doesn't taper, so in a sliver it leaves
  the thin end bare.
- With `--wall`, a scale is all that the cutter can clear while staying half a wall from every side
  of its cell, including the rim. Cells, neighbors and colors are the same as without it.
- A floret has room if its cell holds a circle wider than the wall plus the cutter. One that's
  exactly as wide isn't enough. If any floret has no room, the run is refused. The message counts
  them, and gives the smallest whole diameter at which all have room, unless that's over 1000.
- Bad options are refused first, then a color that `--palette-only` rules out, then `--arms`, and
  then a lack of room.
- `--wall`, `--cutter`, `--template` and `--enamels` need a `--diameter` from 1 to 1000. Without
  them, it may be anything over 0.
- `--report` checks that `--wall` and `--cutter` are from 0.05 to 10, and otherwise ignores them. So
  there they need no `--diameter`, and `--cutter` needs no `--wall`.
- An enamel is a color that some scale has, whether from a family, a blend or the ground. The one
  with most scales is number 1, and ties go to the lower hex code. Areas include the rounded
  corners, and the total is summed before rounding.
- The template faces the same way as the picture. Its groups are in the list's order, and its labels
  are the list's numbers. Its lines are 0.05 mm wide, or a thousandth of the diameter if that's
  less.
- Without `--wall`, the picture's outlines are rounded more coarsely than the template's, though
  never by enough to leave their cells. The template is the one to measure.
- A ring is as wide as its narrowest floret. It takes each next floret whose center is less than
  that width from its inner edge, counting that floret as one of its own. It takes all the florets
  left just if, counting them all, the rim is under one and a half widths from that edge.
- A border counts in the ring of its later floret.
- Within about four rings of the rim, a border is measured as it would be if the head grew on, so
  that the rim isn't taken for a change of count. Who is a neighbor still comes from the real head.
- A ring's dominant families are the two whose neighbors share the greatest length of border. The
  second counts only if it has a tenth of the ring's border.
- One count gives way to another in the ring on each side of the change, and beyond those while the
  weaker has over three quarters of the stronger one's border.
- With no `--arms`, the families that lead in two rings or more are colored, and so is the one that
  leads at the rim. Where a one-arm family leads, the second dominant family stands in, if there is
  one.
- A family can be selected if any two neighbors have that index difference, even if it never
  dominates. Selecting any other, or one twice, is refused.
- A cycle starts on floret 0's arm and goes clockwise. Its gaps count toward its length. If that
  doesn't divide the arms, it's refused, and the message gives the lengths that fit.
- Several arms of a family can lie along one curve, as 3 do at 10 degrees. They take their colors
  in clockwise order along it, so inward if it winds counterclockwise. An arm that goes exactly half
  a turn from one floret to the next counts as winding counterclockwise.
- A cycle from the palette has as many of its colors as divide the number of arms. If no two or more
  do, as with 13 or 89 arms, each arm gets its own blend of them. Blends of three colors or more go
  round the palette. Blends of two go from the first to the second, and then start again.
- A blend that looks like the last arm's is replaced by the palette's color between them. If that
  would give two arms side by side one enamel, the family keeps its blends, however faint. If the
  shades are too close even for that, it's colored as with `--palette-only`. A palette that has a
  color twice keeps any such pair.
- If leaving colors out would bring together one that the palette has twice, a cycle takes the
  palette's first colors instead, or else fewer of them.
- With `--palette-only`, a family keeps its cycle from the palette if every color in it is one of
  the palette's. Otherwise its arms go through the palette's colors in order, again and again, from
  the first on floret 0's arm. A color that the palette has twice counts once there. To come out
  even, a few colors are skipped, at even spaces round the head. No two arms side by side are then
  the same.
- With `--palette-only`, a color in `--arms` or `--ground` that isn't in the palette is refused, even
  if no scale would get it. The message names the first, going through `--arms` and then `--ground`.
  Colors are compared by value. `--metal` and the picture's shading aren't enamels.
- A family with no gaps colors its arms even where their florets don't touch, if no other selected
  family is closer. Ribbons stop there. A scale that no family colors gets `--ground`. By default
  that's #141c33. With `--palette-only`, it's the palette's last color that isn't in any cycle with
  a gap, or its very last if they all are.
- A family colors a scale when the scale takes its color from that family, and one scale is enough.
  It doesn't count that another family, or the ground, has the same color.
- Each family in `--arms` that colors no scale gets one warning on standard error, in the order
  given, once the output is printed or saved. It suggests a gap only if the cycle has none. The
  families that are colored by default get no warning. If I send both streams to one place, as with
  `2>&1`, the warnings follow the end of the output.
- `--report` ignores the options for colors, including `--arms` and `--palette-only`, so it gives no
  warning.
- The floret count is from 1 to 1000000, also with `--report`. Any other whole number, however
  long, is a bad option, and the message gives that range.
- A bad option or a refused selection exits with 2 and writes nothing. Output that can't be saved
  exits with 1. Such a run gives only its error, and no warning.
