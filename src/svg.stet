// Writes the medallion as SVG.
import colors { Color }
import markup
import ./palette
import ./polygon { Polygon }

pub fn picture(cells: [Polygon], painted: [Color]) -> Html {
  var scales = List<Html>()
  for floret, cell in cells {
    points = cell.sides.map(side => "{side.start.x},{side.start.y}").join(" ")
    scales.push(
      "<polygon id=\"floret-{floret}\" points=\"{points}\" fill=\"{palette.hex(painted[floret])}\"/>\n"
    )
  }

  """
    <svg xmlns="http://www.w3.org/2000/svg" viewBox="-1.1 -1.1 2.2 2.2" stroke="gold" stroke-width="0.004">
    {scales}</svg>

    """
}
