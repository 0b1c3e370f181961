// Lifts exposed slabs, and carries them downwind in hops until they land.

import random { Rng }
import ./grid { Grid }
import ./ground { Ground }
import ./wind { Heading, Wind, parts_per_cell }

// A percentage. It can't be 0, or a slab could circle a wrapping map forever.
pub type LandingChance = Int where 1 <= it <= 100

// The chances that a hop onto exposed ground is the slab's last.
pub data Grip { sand: LandingChance, rock: LandingChance }

// Blows for one step. All of its slabs leave the ground together, so each of them meets the shelter
// and the bare rock that the step began with.
pub fn blow(edit ground: Ground, wind: Wind, shelter: [Bool], grip: Grip, edit rng: Rng) {
  require shelter.size == ground.sand.size

  heading = Heading.new(wind.toward)
  hop = Position { x: heading.east * wind.hop, y: heading.south * wind.hop }
  landing = List.filled_by(shelter.size, cell => {
    landing_chance(shelter[cell], ground.sand[cell] > 0, grip)
  })

  for cell in lifted_cells(ground.sand, shelter, wind, edit rng) {
    start = point_in(ground.grid, cell, edit rng)
    ground.carry(cell, fly(ground.grid, start, hop, landing, edit rng))
  }
}

// Chooses the cells that lose their top slab.
fn lifted_cells(sand: [Size], shelter: [Bool], wind: Wind, edit rng: Rng) -> List<Size> {
  require shelter.size == sand.size

  var cells = List<Size>()
  for cell, depth in sand {
    if depth > 0 and not shelter[cell] and rng.below(100) < wind.strength { cells.push(cell) }
  }

  cells
}

// This is a byte so that a large map's chances fit in the processor's cache.
type StoredChance = u8 where 1 <= it <= 100

fn landing_chance(is_sheltered: Bool, is_sandy: Bool, grip: Grip) -> StoredChance {
  u8(if is_sheltered { 100 } else if is_sandy { grip.sand } else { grip.rock })
}

// This is in parts of a cell, so that hops can follow any bearing.
data Position { x: Int, y: Int }

fn point_in(grid: Grid, cell: Size, edit rng: Rng) -> Position {
  Position {
    x: cell % grid.width * parts_per_cell + rng.below(parts_per_cell),
    y: cell / grid.width * parts_per_cell + rng.below(parts_per_cell),
  }
}

// Returns the cell where a slab lands, or none if it leaves the map.
//
// One draw settles the whole flight. `aloft` is the share of all such slabs that would still be in
// the air, and this one lands when the share falls to its draw, which it's sure to do.
fn fly(
  grid: Grid,
  start: Position,
  hop: Position,
  landing: [StoredChance],
  edit rng: Rng,
) -> Size? {
  var aloft = 1 << 32, at = start
  draw = rng.below(aloft)
  loop {
    decreases aloft

    at = Position { x: at.x + hop.x, y: at.y + hop.y }
    cell = try grid.cell_at(at.x.floor_div(parts_per_cell), at.y.floor_div(parts_per_cell))
    aloft = aloft * (100 - Int(landing[cell])) / 100
    if aloft <= draw { return cell }
  }
}
