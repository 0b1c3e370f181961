// The terms that the claims about a desert use.

part of dunes

spec fn is_valid(terrain: Terrain) -> Bool {
  cells = terrain.width * terrain.height
  terrain.sand.size == cells
    and (terrain.bedrock.size == 0 or terrain.bedrock.size == cells)
    and (terrain.plant_cover.size == 0 or terrain.plant_cover.size == cells)
    and terrain.sand.all(depth => 0 <= depth < 1 << 31)
    and terrain.bedrock.all(height => -(1 << 31) <= height < 1 << 31)
    and terrain.plant_cover.all(percent => 0 <= percent <= 100)
    and terrain.fences.all(fence => is_on(terrain, fence.from) and is_on(terrain, fence.to))
}

spec fn is_on(terrain: Terrain, cell: Cell) -> Bool {
  0 <= cell.x < terrain.width and 0 <= cell.y < terrain.height
}

spec fn Desert.starts_from(self, terrain: Terrain, settings: Settings) -> Bool {
  @ground.grid == Grid { width: terrain.width, height: terrain.height, edges: terrain.edges }
    and @ground.supplied == terrain.sand.sum()
    and @ground.blown_away == 0
    and @shadow_slope == settings.shadow_slope
    and @grip.sand == settings.landing_on_sand
    and @grip.rock == settings.landing_on_rock
    and (every cell, percent in @grip.cover { percent == (terrain.plant_cover.get(cell) else 0) })
    and @fences.stand_as(terrain.fences, @ground.grid, @heights())
    and @ground.repose.straight == settings.slope_limit
    and @ground.repose.diagonal * @ground.repose.diagonal
      <= 2 * settings.slope_limit * settings.slope_limit
      < (@ground.repose.diagonal + 1) * (@ground.repose.diagonal + 1)
    and every cell, height in @ground.bedrock { height == (terrain.bedrock.get(cell) else 0) }
}

// What the desert was set up with is the same.
spec fn Desert.has_setting_of(self, other: Desert) -> Bool {
  @ground.differs_only_in_sand(other.ground)
    and @shadow_slope == other.shadow_slope
    and @grip.sand == other.grip.sand
    and @grip.rock == other.grip.rock
}

internal spec fn Desert.has_ground_of(self, other: Desert) -> Bool {
  @ground.grid == other.ground.grid
    and @ground.bedrock == other.ground.bedrock
    and @ground.sand == other.ground.sand
}

// Nothing differs but the memory of past reports.
internal spec fn Desert.is_twin_of(self, other: Desert) -> Bool {
  identical(self, Desert { ..other, tracker: @tracker })
}

internal spec fn Desert.has_retired(self, id: Int) -> Bool { @tracker.has_retired(id) }

// The desert after some calls of `step`, or none if one of them wouldn't return.
internal spec fn Desert.after(self, steps: Int) -> Desert? {
  decreases steps

  if steps <= 0 { self } else { (try @after(steps - 1)).stepped() }
}

// This is only for claims, which can't call a method that edits.
internal fn Desert.stepped(self) -> Desert? {
  var next = copy self
  next.step()
  next
}

spec fn Desert.has_lees_that_were_due(self, earlier: Desert) -> Bool {
  @fences.gains_lees(
    earlier.fences.layouts,
    @schedule.winds,
    @ground.grid,
    @shadow_slope,
    @heights(),
  )
}

spec fn Desert.sand_with(self, area: Rectangle, slabs: Int) -> [Int] {
  range_list(0, @ground.sand.size).map(cell => {
    (@ground.sand.get(cell) else 0)
      + if rectangles.has(area, @ground.grid, cell) { slabs } else { 0 }
  })
}

spec fn Desert.sand_without(self, area: Rectangle) -> [Int] {
  range_list(0, @ground.sand.size).map(cell => {
    if rectangles.has(area, @ground.grid, cell) { 0 } else { @ground.sand.get(cell) else 0 }
  })
}

spec fn Desert.has_no_sand_on(self, area: Rectangle) -> Bool {
  every cell, depth in @ground.sand { depth == 0 or not rectangles.has(area, @ground.grid, cell) }
}
