// Draws the shapes of several radii, and then a cleaned one, as one SVG.

import alphashapes { AlphaShapes, CleanedShape, Point, Radius, Ring }
import markup
import ./survey { height, width }

const columns = 3
const row_height = height + 40

pub fn draw(shapes: AlphaShapes, radii: [Int], cleaned_at: F64, cleaned: CleanedShape) -> Html {
  var panels = List<Html>(), placed = List<Html>()
  for radius in radii { panels.push(plain_panel(shapes, Radius.from_int(radius))) }
  panels.push(cleaned_panel(cleaned, cleaned_at))
  for index, each in panels {
    (left, top) = (index % columns * width, index / columns * row_height)
    placed.push("<g transform='translate({left} {top})'>{each}</g>")
  }

  (full_width, full_height) = (columns * width, panels.size.ceil_div(columns) * row_height)
  """
    <svg xmlns="http://www.w3.org/2000/svg" width="{full_width}" height="{full_height}">
    <rect width="{full_width}" height="{full_height}" fill="#e6f2f7"/>
    {placed}
    </svg>
    """
}

fn plain_panel(shapes: AlphaShapes, radius: Radius) -> Html {
  shape = shapes.shape_at(radius)
  on_land = shape.islands.filter(island => not island.is_stray()).flat_map(island => island.points)
  caption = "radius {radius}: {tally(shape.islands.size, shape.holes().size)}"
  panel(shape.outlines() + shape.holes(), on_land, shape.strays(), caption)
}

fn cleaned_panel(shape: CleanedShape, radius: F64) -> Html {
  outlines = shape.islands.map(island => island.outline)
  holes = shape.islands.flat_map(island => island.holes.map(hole => hole.ring))
  caption = "cleaned at radius {radius.to_fixed(1)}: {tally(outlines.size, holes.size)}"
  panel(outlines + holes, shape.islands.flat_map(island => island.points), shape.noise, caption)
}

fn tally(islands: Int, holes: Int) -> Text {
  "{islands.with_noun("island", "islands")}, {holes.with_noun("hole", "holes")}"
}

fn panel(rings: [Ring], on_land: [Point], apart: [Point], caption: Str) -> Html {
  // Holes run the other way from outlines, so one path with all the rings leaves them unfilled.
  land = rings.map(path).join("")
  """
    <path d="{land}" fill="#a5cf94" stroke="#3f7a4f" stroke-linejoin="round"/>
    {on_land.map(point => dot(point, "#24452f"))}
    {apart.map(point => dot(point, "#d1495b"))}
    <text x="{width / 2}" y="{height + 10}" text-anchor="middle" font-family="sans-serif"
      font-size="16">{caption}</text>
    """
}

fn dot(point: Point, color: Str) -> Html {
  "<circle cx='{point.x}' cy='{height - point.y}' r='1.5' fill='{color}'/>"
}

fn path(ring: Ring) -> Text {
  "M{ring.map(point => "{point.x} {height - point.y}").join("L")}Z"
}
