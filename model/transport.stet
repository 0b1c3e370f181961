// Lifts exposed slabs, and carries them downwind in hops until they land.

import random { Rng }
import ./grid { Grid }
import ./ground { Ground }
import ./wind { Heading, Percent, Wind, parts_per_cell }

// A percentage. It can't be 0, or a slab could circle a wrapping map forever.
pub type LandingChance = Int where 1 <= it <= 100

// The percentage of a cell that plants cover.
pub type Cover = u8 where it <= 100

// How firmly exposed ground holds on to slabs.
pub data Grip {
  // The chances that a hop onto ground without plants is the slab's last.
  sand: LandingChance,
  rock: LandingChance,
  cover: List<Cover>,
}

pub fn Grip.plant(edit self, cells: [Size], cover: Cover) {
  claim @sand == old @sand and @rock == old @rock and @cover.size == old @cover.size
  claim every cell, now in @cover {
    now == if cells.has(cell) { cover } else { old @cover[cell] }
  }

  for cell in cells { @cover[cell] = cover }
}

// Blows for one step. All of its slabs leave the ground together, so each of them meets the shelter
// and the bare rock that the step began with.
pub fn blow(edit ground: Ground, wind: Wind, shelter: [Bool], grip: Grip, edit rng: Rng) {
  require shelter.size == ground.sand.size, grip.cover.size == ground.sand.size
  claim before Ground.carry(_, from, _) { not shelter[from] }
  claim every cell, is_sheltered in shelter {
    if is_sheltered { ground.sand[cell] >= old ground.sand[cell] }
  }

  claim every cell, depth in ground.sand { depth >= old ground.sand[cell] - 1 }
  claim if wind.is_calm() { ground.sand == old ground.sand }
  claim ground.differs_only_in_sand(old ground)
  claim ground.supplied == old ground.supplied + wind.supply
  claim if ground.grid.edges is :wrap { ground.blown_away == old ground.blown_away }

  heading = Heading.new(wind.toward)
  hop = Position { x: heading.east * wind.hop, y: heading.south * wind.hop }
  landing = List.filled_by(shelter.size, cell => {
    open_chance = if ground.sand[cell] > 0 { grip.sand } else { grip.rock }
    landing_chance(shelter[cell], open_chance, grip.cover[cell])
  })

  lifted = lifted_cells(ground.sand, shelter, grip.cover, wind.strength, edit rng)
  for at, cell in lifted {
    invariant every other, depth in ground.sand {
      depth >= old ground.sand[other] - Int(lifted[..at].has(other))
    }

    start = point_in(ground.grid, cell, edit rng)
    ground.carry(cell, fly(ground.grid, start, hop, landing, edit rng))
  }

  for _ in 0..wind.supply {
    start = point_upwind(ground.grid, heading, hop, edit rng)
    ground.receive(fly(ground.grid, start, hop, landing, edit rng))
  }
}

// Chooses the cells that lose their top slab. The wind only gets at the part that plants leave
// bare.
fn lifted_cells(
  sand: [Size],
  shelter: [Bool],
  cover: [Cover],
  strength: Percent,
  edit rng: Rng,
) -> List<Size> {
  require shelter.size == sand.size, cover.size == sand.size
  claim every cell in result { cell < sand.size and not shelter[cell] }
  claim every at, cell in result {
    every earlier in 0..at { result[earlier] < cell }
  }

  claim if strength == 0 { result.is_empty() }

  var cells = List<Size>()
  for cell, depth in sand {
    if depth == 0 or shelter[cell] { continue }
    if rng.below(100 * 100) < strength * (100 - Int(cover[cell])) { cells.push(cell) }
  }

  cells
}

// This is a byte so that a large map's chances fit in the processor's cache.
type StoredChance = u8 where 1 <= it <= 100

// Plants catch their share of the slabs that would otherwise hop on.
fn landing_chance(is_sheltered: Bool, open_chance: LandingChance, cover: Cover) -> StoredChance {
  if is_sheltered { 100 } else { u8(open_chance + (100 - open_chance) * Int(cover) / 100) }
}

// This is in parts of a cell, so that hops can follow any bearing.
data Position { x: Int, y: Int }

fn point_in(grid: Grid, cell: Size, edit rng: Rng) -> Position {
  Position {
    x: cell % grid.width * parts_per_cell + rng.below(parts_per_cell),
    y: cell / grid.width * parts_per_cell + rng.below(parts_per_cell),
  }
}

// Returns a point off the map from which one hop crosses an upwind edge. Each of the two edges gets
// slabs in proportion to how wide it looks to the wind.
fn point_upwind(grid: Grid, heading: Heading, hop: Position, edit rng: Rng) -> Position {
  width = grid.width * parts_per_cell
  height = grid.height * parts_per_cell
  west_or_east = heading.east.abs() * grid.height
  north_or_south = heading.south.abs() * grid.width
  crossing = if rng.below(west_or_east + north_or_south) < west_or_east {
    Position { x: if heading.east > 0 { 0 } else { width - 1 }, y: rng.below(height) }
  } else {
    Position { x: rng.below(width), y: if heading.south > 0 { 0 } else { height - 1 } }
  }

  // Slabs cross at every stage of a hop, or they'd all come down in one line.
  share = rng.below(parts_per_cell)
  Position {
    x: crossing.x - hop.x * share / parts_per_cell,
    y: crossing.y - hop.y * share / parts_per_cell,
  }
}

// Returns the cell where a slab lands, or none if it leaves the map.
//
// One draw settles the whole flight. `aloft` is the share of all such slabs that would still be in
// the air, and this one lands when the share falls to its draw, which it's sure to do.
fn fly(
  grid: Grid,
  start: Position,
  hop: Position,
  landing: [StoredChance],
  edit rng: Rng,
) -> Size? {
  claim if grid.edges is :wrap { result is not none }

  var aloft = 1 << 32, at = start
  draw = rng.below(aloft)
  loop {
    decreases aloft

    at = Position { x: at.x + hop.x, y: at.y + hop.y }
    cell = try grid.cell_at(at.x.floor_div(parts_per_cell), at.y.floor_div(parts_per_cell))
    aloft = aloft * (100 - Int(landing[cell])) / 100
    if aloft <= draw { return cell }
  }
}
