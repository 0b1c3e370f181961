// Why handing shadows on from cell to cell finds all of them, and no others.

part of shelter

spec fn only_rose(before: [Int], after: [Int]) -> Bool {
  after.size == before.size and every cell, level in before { after[cell] >= level }
}

// No level is higher than a real shadow.
spec fn Airflow.are_cast(self, tops: [Int], levels: [Int]) -> Bool {
  every cell, level in levels { @is_shaded_to(tops, cell, level) }
}

// The shadow on the next cell downwind is at least this high.
spec fn Airflow.next_reaches(self, levels: [Int], cell: Int, level: Int) -> Bool {
  require 0 <= cell < @downwind.size, levels.size == @downwind.size

  if @downwind[cell] is some(next) { levels[next] >= level } else { true }
}

// If each cell hands its shadow on to the next, then every shadow reaches all the way.
proof fn shadows_reach(airflow: Airflow, tops: [Int], levels: [Int], start: Int, distance: Int) {
  require tops.size == airflow.downwind.size, levels.size == tops.size, 0 <= start < tops.size
  require levels[start] >= tops[start] * levels_per_slab
  require airflow.next_reaches(levels, start, tops[start] * levels_per_slab - airflow.first_fall)
  require every cell, level in levels { airflow.next_reaches(levels, cell, level - airflow.fall) }
  claim if airflow.down_the_line(start, distance) is some(cell) {
    levels[cell] >= airflow.shadow_level(tops[start], distance)
  }

  decreases distance

  if distance > 0 { shadows_reach(airflow, tops, levels, start, distance - 1) }
}

proof fn shadow_goes_on(airflow: Airflow, tops: [Int], cell: Int, level: Int) {
  require 0 <= cell < airflow.downwind.size, airflow.is_shaded_to(tops, cell, level)
  claim if airflow.downwind[cell] is some(next) {
    airflow.is_shaded_to(tops, next, level - airflow.fall)
  }

  if airflow.downwind[cell] is some(next) {
    prove every ray: Ray {
      if airflow.reaches(tops, ray, cell, level) {
        airflow.is_shaded_to(tops, next, level - airflow.fall)
      }
    } by {
      further = Ray { ..ray, distance: ray.distance + 1 }
      prove airflow.reaches(tops, further, next, level - airflow.fall)
    }
  }
}
