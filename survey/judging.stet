// Judges what a section is on: a ridge of sand or a plain, a level stretch or a steep end, a horn
// or a sharp top.

import ./profile { whole_cells }
import ./sections { Landscape, Section }
import ./surface { Surface }
import ./transects { Vector }

// A ridge of rock isn't a dune, even if there's a drift against it.
pub fn is_sandy(land: Landscape, cell: Int) -> Bool {
  land.sand[cell] > 0 and land.depths.values[cell] >= land.relief
}

// Sand that's this thin only stands out here and there.
pub fn is_thin(land: Landscape, section: Section) -> Bool {
  land.depths.at(section.center) < 2.0 * land.relief
}

// Says whether the top is sand, and the ground falls from it by the relief on both sides before it
// gets any higher.
pub fn stands_out(land: Landscape, section: Section) -> Bool {
  // A cut may pass between the cells of a thin ridge's top.
  top = land.surface.highest_around(section.center)
  summit = max(section.height, land.surface.values[top])
  across = section.heading.perpendicular()
  is_sandy(land, top)
    and falls(land, section, across, summit)
    and falls(land, section, -across, summit)
}

// Ground that stays within half a slab of one height for more cells than this is a plain, and not
// a ridge's side. So a level top may be twice as broad.
const plain_cells = 12

// A cap that's any wider is on a plain, or lies along its ridge.
pub fn widest_cap(land: Landscape) -> F64 { 2.0 * F64(plain_cells) * (land.relief + 1.0) }

// It gives up at a plain, or where rough ground is still high at 8 times the cap's width.
fn falls(land: Landscape, section: Section, toward: Vector, summit: F64) -> Bool {
  var level = section.height, level_since = 0
  for cells in 1..8 * whole_cells(section.width + 2.0) {
    height = land.surface.at(section.center + toward * F64(cells))
    if (height - level).abs() >= 0.5 { (level, level_since) = (height, cells) }
    if F64(cells) > section.width / 2.0 {
      if summit - height >= land.relief { return true }
      if height > summit { return false }
    }

    if cells - level_since > plain_cells { return false }
  }

  false
}

// How steeply each part of a crest may slope along its line, as a multiple of the slope to its
// sides.
pub table Part | max_pitch: F64 {
  start        | 0.7
  end          | 1.5
  middle       | 2.5
}

// A ridge's flank has peaks too, on a cut that runs along it, but they aren't level. It's enough
// for the sand's depth to be level, since a ridge may run down a hillside.
pub fn is_level(land: Landscape, section: Section, part: Part) -> Bool {
  // A cut's heights are a cell apart, so its cap may end on a flat top, short of any slope.
  var half = section.width / 2.0
  if fall_on(land.surface, section, half) < land.relief / 8.0 { half += 1.0 }

  is_level_on(land.surface, section, half, part.max_pitch)
    or is_level_on(land.depths, section, half, part.max_pitch)
}

// A sharp top's cap is under this many cells wide.
const sharp_width = 4.0

// Says whether it's on a narrow top that stands well above the ground beside it, as in steep sand.
pub fn is_sharp(land: Landscape, section: Section) -> Bool {
  section.width < sharp_width
    and fall_on(land.surface, section, section.outlook()) >= 2.0 * land.relief
}

// A sharp summit may fall between two rows and two columns, so that none of them is level there.
pub fn is_sharp_summit(land: Landscape, section: Section, cell: Int) -> Bool {
  land.surface.grid.neighbors(cell).all(neighbor => land.surface.values[neighbor] <= section.height)
    and is_sharp(land, section)
}

// A cone's cap gets wider on the way down, and a horn's is under this share of that width.
const horn_share = 0.7

// Says whether a section that's downhill from `top` is on a horn, and not on a round end.
pub fn is_horn(land: Landscape, section: Section, top: Section) -> Bool {
  run = (section.center - top.center).length()
  drop = top.height - section.height
  drop > 0.0 and section.width < horn_share * 2.0 * run * (land.relief / drop).sqrt()
}

// Says whether a step goes down too steeply for a crest. The first test spares most steps the
// second.
pub fn drops_off(land: Landscape, from: Section, to: Section) -> Bool {
  (from.height - to.height) * to.width > land.relief and not is_level(land, to, :middle)
}

// Returns how far a layer falls from a section's center to both sides, on average.
fn fall_on(layer: Surface, section: Section, cells_aside: F64) -> F64 {
  center = section.center
  side = section.heading.perpendicular() * cells_aside
  layer.at(center) - (layer.at(center - side) + layer.at(center + side)) / 2.0
}

fn is_level_on(layer: Surface, section: Section, half: F64, pitch: F64) -> Bool {
  Section { center, heading, .. } = section
  fall = fall_on(layer, section, half)

  // A gentle slope is a flight of flat steps, so it's measured over longer spans too.
  var span = 1.0
  while span <= max(half, 2.0) {
    rise = layer.at(center + heading * span) - layer.at(center - heading * span)
    if rise.abs() * half >= pitch * fall * 2.0 * span { return false }
    span *= 2.0
  }

  true
}
