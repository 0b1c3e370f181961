// The winds, and when each of them blows.

import ./grid { Cells }

// Degrees clockwise from north, so 90 is east.
pub type Bearing = Int where 0 <= it < 360
pub type Steps = Int where it >= 1
pub type Percent = Int where 0 <= it <= 100

pub data Wind {
  // Where the wind blows to. A weather report gives the opposite bearing.
  toward: Bearing,

  // How long it lasts, before the schedule's next wind takes over.
  steps: Steps = 1,

  // The chance that an exposed cell loses its top slab in a step. With no supply, 0 is a calm.
  strength: Percent = 50,

  // How many cells a slab travels in one hop.
  hop: Cells = 3,

  // How many new slabs it brings in each step, spread along the map's upwind edges.
  supply: Size = 0,
}

pub fn Wind.is_calm(self) -> Bool { @strength == 0 and @supply == 0 }

// Positions inside a cell are whole numbers of this many parts, so that a run is the same on every
// machine.
pub const parts_per_cell = 1 << 16

// A vector that's one cell long, in parts.
pub data Heading { east: Component, south: Component } where east != 0 or south != 0

pub type Component = Int where -parts_per_cell <= it <= parts_per_cell

pub fn Heading.new(toward: Bearing) -> Heading {
  angle = F64(toward).to_radians()
  Heading { east: to_parts(angle.sin()), south: to_parts(-angle.cos()) }
}

fn to_parts(cells: F64) -> Int {
  (cells * F64(parts_per_cell)).round().to_int() else panic("a sine is finite")
}

// A list of winds that starts again when it runs out.
pub type Schedule { pub readonly winds: List<Wind>, at: Size, steps_done: Int }
  where at < winds.size

pub fn Schedule.new(take winds: List<Wind>) -> Schedule {
  require not winds.is_empty()

  Schedule { winds, at: 0, steps_done: 0 }
}

pub fn Schedule.current(self) -> Wind { @winds[@at] }

pub fn Schedule.advance(edit self) {
  @steps_done += 1
  if @steps_done < @current().steps { return }
  @at = (@at + 1) % @winds.size
  @steps_done = 0
}
