// Draws a desert from above as an SVG, lit from the northwest.

import dunes { Crest, Report, Terrain }
import markup

// The latest crests are red, and the earlier ones are faint and white.
pub fn draw(terrain: Terrain, earlier: Report, latest: Report) -> Html {
  cells = List.filled_by(latest.heights.size, cell => draw_cell(terrain, latest.heights, cell))
  fences = terrain.fences.map(fence => {
    line: Html = "<path d='M{fence.from.x} {fence.from.y}L{fence.to.x} {fence.to.y}'/>"
    line
  })

  """
    <svg xmlns="http://www.w3.org/2000/svg" viewBox="0 0 {terrain.width} {terrain.height}">
    <g shape-rendering="crispEdges">{cells}</g>
    <g stroke="#33210f" stroke-width="0.7" transform="translate(0.5 0.5)">{fences}</g>
    <g fill="none" stroke-width="0.3" stroke-linejoin="round">
    <path stroke="#fff" opacity="0.7" d="{outline(earlier.crests)}"/>
    <path stroke="#b3261e" d="{outline(latest.crests)}"/>
    </g>
    </svg>
    """
}

fn draw_cell(terrain: Terrain, heights: [Int], cell: Int) -> Html {
  (x, y) = (cell % terrain.width, cell / terrain.width)
  light = 0.88 + 0.06 * brightening(terrain, heights, x, y)

  // The layers that a scene leaves out are level and bare.
  depth = heights[cell] - (terrain.bedrock.get(cell) else 0)
  cover = terrain.plant_cover.get(cell) else 0
  ground = mix([165.0, 138.0, 112.0], [246.0, 200.0, 132.0], F64(min(depth, 3)) / 3.0)
  color = mix(ground, [112.0, 146.0, 78.0], F64(cover) / 130.0)

  rgb = color.map(channel => (channel * light).to_int_clamped(0, 255).hex(2)).join("")
  "<rect x='{x}' y='{y}' width='1' height='1' fill='#{rgb}'/>"
}

// Returns how steeply the ground faces the light. It looks at nine cells, to hide single slabs.
fn brightening(terrain: Terrain, heights: [Int], x: Int, y: Int) -> F64 {
  var total = 0
  for dy in -1..=1 {
    for dx in -1..=1 {
      row = (y + dy).clamp(0, terrain.height - 1)
      column = (x + dx).clamp(0, terrain.width - 1)
      total += heights[row * terrain.width + column] * (3 * dx + 2 * dy)
    }
  }

  F64(total) / 12.0
}

fn mix(from: [F64; 3], to: [F64; 3], share: F64) -> [F64; 3] {
  var color = from
  for i in 0..3 { color[i] += (to[i] - from[i]) * share }
  color
}

// The pen is lifted where a crest jumps across a wrapping edge.
fn outline(crests: [Crest]) -> Text {
  var path = ""
  for crest in crests {
    for at, point in crest.points {
      is_joined = at > 0
        and (point.x - crest.points[at - 1].x).abs() + (point.y - crest.points[at - 1].y).abs()
          < 5.0
      path.add("{if is_joined { "L" } else { "M" }}{point.x.to_fixed(1)} {point.y.to_fixed(1)}")
    }
  }

  path
}
