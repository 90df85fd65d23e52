// Writes the medallion as SVG.
import markup
import ./growth { Design }

pub fn picture(design: Design) -> Html {
  var dots = List<Html>()
  for floret, center in design.place_florets() {
    radius = design.width_of(floret) * 0.4
    dots.push(
      "<circle id=\"floret-{floret}\" cx=\"{center.x}\" cy=\"{center.y}\" r=\"{radius}\"/>\n"
    )
  }

  "<svg xmlns=\"http://www.w3.org/2000/svg\" viewBox=\"-1.1 -1.1 2.2 2.2\">\n{dots}</svg>\n"
}
