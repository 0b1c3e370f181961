// The cells that crests have taken. A crest takes those that it passes, so that no other is drawn
// along it or across it.

import ../model/grid { Grid }
import ./profile { whole_cells }
import ./sections { Section }
import ./transects { Vector, cell_under, each_place }

pub type Territory {
  grid: Grid,

  // The sections of all crests are numbered from 1. This is the first to take each cell, or 0.
  owners: List<Int>,
  sections_taken: Int = 0,

  // The cells that can still be given back.
  just_taken: List<Int> = [],
}

pub fn Territory.new(grid: Grid) -> Territory {
  Territory { grid, owners: List.filled(grid.size(), 0) }
}

// Says whether a place is on the map, and no section has taken it.
pub fn Territory.is_free(self, place: Vector) -> Bool {
  cell_under(place, @grid) is some(cell) and @owners[cell] == 0
}

// Returns the number of the first section on the way between two places, apart from those ignored.
pub fn Territory.blocker(self, from: Vector, to: Vector, ignored: [Int]) -> Int? {
  var blocker: Int? = none
  each_place(to, from - to, place => {
    if cell_under(place, @grid) is some(cell) {
      owner = @owners[cell]
      if owner != 0 and not ignored.has(owner) { blocker = owner }
    }
  })

  blocker
}

// Takes the cells of a section's cap, and those around the way to it. Returns the section's number.
pub fn Territory.take(edit self, section: Section, from: Vector) -> Int {
  @sections_taken += 1
  reach = whole_cells(section.width / 2.0 + 0.5)
  for at in -reach..=reach {
    place = section.center + section.heading.perpendicular() * F64(at)
    @take_cell(cell_under(place, @grid) else continue)
  }

  each_place(section.center, from - section.center, place => {
    if cell_under(place, @grid) is some(cell) {
      for neighbor in @grid.neighbors(cell) { @take_cell(neighbor) }
    }
  })

  @sections_taken
}

fn Territory.take_cell(edit self, cell: Int) {
  if @owners[cell] != 0 { return }
  @owners[cell] = @sections_taken
  @just_taken.push(cell)
}

// Keeps for good the cells that have been taken so far.
pub fn Territory.keep(edit self) { @just_taken.clear() }

// Frees the cells that have been taken since the last call of `keep`.
pub fn Territory.give_back(edit self) {
  while @just_taken.pop() is some(cell) { @owners[cell] = 0 }
}
