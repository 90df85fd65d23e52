# Notes

## Rules that must always hold
1. Every floret appears exactly once in the picture, the template and the list, with the same shape
   and enamel in each.
2. The scales fit: none overlaps another or leaves the medallion.
3. Two florets are neighbors only if their cells really share a border, at any angle.
4. Every spiral count is the index difference of real neighbors, and is never assumed from the
   angle or from Fibonacci numbers.
5. A color cycle is used on a family only if its length divides the number of arms, and no cycle
   meets itself in a seam. A palette of three or more colors, all different, never gives two arms of
   a family that are side by side the same enamel. "Side by side" means next in the clockwise order.
6. A family gives one color to the whole of an arm, and its colors go clockwise in the order that I
   gave, at any angle.
7. When a picture, a template or a list is made, every family that I select either colors a scale or
   is named in a warning, and never both.
8. A warning never changes the output or the exit status, and never appears in the SVG or the list.
9. With `--wall`, the metal between two scales is never thinner than I asked, to within 0.001 mm, as
   written in the picture and the template.
10. With `--palette-only`, the picture, the template and the list have no enamel that isn't in my
    palette.
11. No ring is more than one and a half times as wide as its narrowest floret.

## Other rules

### The head
- Floret 0 is straight above the center, and a positive angle turns clockwise. Degrees may have up
  to 16 decimal places, and are used exactly.
- Each floret adds the same multiple of the last one's area to the head.
- The rim is a regular polygon of 240 sides around the head. Florets aren't neighbors if their cells
  would only meet beyond it, or only meet at a corner. A border that's shorter than a ten-billionth
  of the head's radius counts as a corner.

### Rings and zones
- A ring is as wide as its narrowest floret. It takes each next floret whose center is less than
  that width from its inner edge, counting that floret as one of its own. It takes all the florets
  left just if, counting them all, the rim is under one and a half widths from that edge. So two
  florets get a ring each where one ring would be too wide, at a growth of about 6.1 to 8.3.
- A border counts in the ring of its later floret. Within about four rings of the rim, it's measured
  as it would be if the head grew on, so that the rim isn't taken for a change of count. Who is a
  neighbor still comes from the real head.
- A ring's dominant families are the two whose neighbors share the greatest length of border. The
  second counts only if it has a tenth of the ring's border.
- One count gives way to another in the ring on each side of the change, and beyond those while the
  weaker has over three quarters of the stronger one's border.

### Families and their arms
- With no `--arms`, the families that lead in two rings or more are colored, and so is the one that
  leads at the rim. Where a one-arm family leads, the second dominant family stands in, if there is
  one.
- A family can be selected if any two neighbors have that index difference, even if it never
  dominates. Selecting any other, or one twice, is refused.
- A cycle's gaps count toward its length. The refusal of a length gives the lengths that fit.
- Several arms of a family can lie along one curve, as 3 do at 10 degrees. They take their colors
  in clockwise order along it, so inward if it winds counterclockwise. An arm that goes exactly half
  a turn from one floret to the next counts as winding counterclockwise.
- A family with no gaps colors its arms even where their florets don't touch, if no other selected
  family is closer. Ribbons stop there.

### Cycles from the palette
- A cycle has as many of the palette's colors as divide the number of arms. If leaving colors out
  would bring together one that the palette has twice, it takes the palette's first colors instead,
  or else fewer of them. If no two or more will do, the family gets blends.
- Blends of two colors go from the first to the second, and then start again. Blends of three or
  more go round the palette.
- A blend that looks like the last arm's is replaced by the palette's color between them. If that
  would give two arms side by side one enamel, the family keeps its blends, however faint. If the
  shades are too close even for that, it's colored as with `--palette-only`. A palette that has a
  color twice keeps any such pair.
- Where `--palette-only` replaces blends, the palette's first color is on floret 0's arm, a color
  that the palette has twice counts once, and the skips are at even spaces round the head.
- With `--palette-only`, two colors with one given twice are refused on an odd number of arms only
  where they'd get blends, as `teal,gold,teal` would on 13. On 21 that's a cycle of three, and close
  shades such as `ivory,beige,ivory` get no blends, so those have wide arms.

### The real piece
- Without `--wall`, a scale fills over half of its cell. It doesn't taper, so in a sliver it leaves
  the thin end bare. The picture's outlines are then rounded more coarsely than the template's,
  though never by enough to leave their cells, so the template is the one to measure.
- With `--wall`, the rim counts as a side of a cell. A wall changes no cell, neighbor or color.
- A floret has room if its cell holds a circle wider than the wall plus the cutter. One that's
  exactly as wide isn't enough.
- An enamel is a color that some scale has, whether from a family, a blend or the ground. The metal
  and the picture's shading aren't enamels. The list's areas include the rounded corners, and the
  total is summed before rounding.
- The template's groups are in the list's order. Its lines are 0.05 mm wide, or a thousandth of the
  diameter if that's less.

### Options, refusals and warnings
- Any whole number of florets outside 1 to 1000000, however long, is a bad option, even with
  `--report`. The message gives that range.
- Where no option needs a `--diameter` from 1 to 1000, it may be anything over 0.
- `--report` ignores the options for colors, including `--arms` and `--palette-only`. It checks that
  `--wall` and `--cutter` are in range, and otherwise ignores them too. So there they need no
  `--diameter`, and `--cutter` needs no `--wall`.
- Bad options are refused first, then a color that `--palette-only` rules out, then `--arms`, and
  then a lack of room. Of several colors, the message names the first, going through `--arms` and
  then `--ground`.
- A bad option or a refusal exits with 2 and writes nothing. Output that can't be saved exits
  with 1. Such a run gives only its error, and no warning.
- A family colors a scale when the scale takes its color from that family, and one scale is enough.
  It doesn't count that another family, or the ground, has the same color.
- Each family in `--arms` that colors no scale gets one warning, in the order given. It suggests a
  gap only if the cycle has none. The families that are colored by default get no warning. If I send
  both streams to one place, as with `2>&1`, the warnings follow the end of the output.
