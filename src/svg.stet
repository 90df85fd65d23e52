// Writes the medallion as SVG.
import markup
import ./polygon { Polygon }

pub fn picture(cells: [Polygon]) -> Html {
  var scales = List<Html>()
  for floret, cell in cells {
    points = cell.sides.map(side => "{side.start.x},{side.start.y}").join(" ")
    scales.push("<polygon id=\"floret-{floret}\" points=\"{points}\"/>\n")
  }

  """
    <svg xmlns="http://www.w3.org/2000/svg" viewBox="-1.1 -1.1 2.2 2.2" stroke="gold" stroke-width="0.004">
    {scales}</svg>

    """
}
