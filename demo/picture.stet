// Draws the shapes of several radii as one SVG.

import alphashapes { AlphaShapes, Radius, Ring }
import markup
import ./survey { height, width }

const columns = 3
const row_height = height + 40

pub fn draw(shapes: AlphaShapes, radii: [Int]) -> Html {
  var panels = List<Html>()
  for index, radius in radii {
    (left, top) = (index % columns * width, index / columns * row_height)
    panels.push(
      "<g transform='translate({left} {top})'>{panel(shapes, Radius.from_int(radius))}</g>"
    )
  }

  (full_width, full_height) = (columns * width, radii.size.ceil_div(columns) * row_height)
  """
    <svg xmlns="http://www.w3.org/2000/svg" width="{full_width}" height="{full_height}">
    <rect width="{full_width}" height="{full_height}" fill="#e6f2f7"/>
    {panels}
    </svg>
    """
}

fn panel(shapes: AlphaShapes, radius: Radius) -> Html {
  shape = shapes.shape_at(radius)
  var dots = List<Html>()
  for island in shape.islands {
    color = if island.is_stray() { "#d1495b" } else { "#24452f" }
    for point in island.points {
      dots.push("<circle cx='{point.x}' cy='{height - point.y}' r='1.5' fill='{color}'/>")
    }
  }

  // Holes run the other way from outlines, so one path with all the rings leaves them unfilled.
  land = (shape.outlines() + shape.holes()).map(path).join("")
  islands = shape.islands.size.with_noun("island", "islands")
  holes = shape.holes().size.with_noun("hole", "holes")
  """
    <path d="{land}" fill="#a5cf94" stroke="#3f7a4f" stroke-linejoin="round"/>
    {dots}
    <text x="{width / 2}" y="{height + 10}" text-anchor="middle" font-family="sans-serif"
      font-size="16">radius {radius}: {islands}, {holes}</text>
    """
}

fn path(ring: Ring) -> Text {
  "M{ring.map(point => "{point.x} {height - point.y}").join("L")}Z"
}
