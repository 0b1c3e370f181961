// Made-up landscapes for the survey's tests.

import ../model/grid { Edges, Grid }
import ../model/ground { Ground }

// Returns the depth of a ridge that's 6 slabs high, at a distance from its crest.
pub fn ridge(distance: Int) -> Int { max(6 - distance.abs(), 0) }

// The same, for ridges that repeat every 20 cells.
pub fn ridges(distance: Int) -> Int { ridge((distance + 10).floor_mod(20) - 10) }

// Returns 40 by 40 cells of sand on level rock.
pub fn sand_field(edges: Edges, depth: fn(Int, Int) -> Int) -> Ground {
  sand = List.filled_by(1600, cell => Size(depth(cell % 40, cell / 40)))
  Ground.new(Grid { width: 40, height: 40, edges }, 2, List.filled(1600, i32(0)), sand)
}
