// A cell is a rectangle of the sheet. An area is searched by cutting cells up, and dropping those
// that can't hold any of it.
import ./area { Area, Circle, Coordinate, Limit, Point, Zone, sheet_reach, squared_distance }

pub data Cell { west: Coordinate, east: Coordinate, south: Coordinate, north: Coordinate }
  where west <= east and south <= north

pub fn Cell.around(circle: Circle) -> Cell {
  claim every point: Point {
    if circle.has(point) { result.has(point) }
  }

  claim result.longest_side() <= 2 * circle.radius

  prove every point: Point {
    if circle.has(point) {
      (point.x - circle.center.x).abs() <= circle.radius
        and (point.y - circle.center.y).abs() <= circle.radius
    }
  }

  Cell {
    west: max(circle.center.x - circle.radius, -sheet_reach),
    east: min(circle.center.x + circle.radius, sheet_reach),
    south: max(circle.center.y - circle.radius, -sheet_reach),
    north: min(circle.center.y + circle.radius, sheet_reach),
  }
}

pub fn Cell.has(self, point: Point) -> Bool {
  @west <= point.x <= @east and @south <= point.y <= @north
}

pub fn Cell.longest_side(self) -> Int { max(@east - @west, @north - @south) }

// Cuts the cell across its longest side.
pub fn Cell.halves(self) -> (Cell, Cell) {
  require @longest_side() > 0
  claim every point: Point { @has(point) == (result.0.has(point) or result.1.has(point)) }

  if @east - @west >= @north - @south {
    middle = @west + (@east - @west) / 2
    (Cell { ..self, east: middle }, Cell { ..self, west: middle + 1 })
  } else {
    middle = @south + (@north - @south) / 2
    (Cell { ..self, north: middle }, Cell { ..self, south: middle + 1 })
  }
}

fn Cell.nearest_to(self, target: Point) -> Point {
  claim @has(result)
  claim every point: Point {
    if @has(point) {
      squared_distance(result, target) <= squared_distance(point, target)
    }
  }

  Point { x: target.x.clamp(@west, @east), y: target.y.clamp(@south, @north) }
}

pub fn Cell.farthest_from(self, target: Point) -> Point {
  claim @has(result)
  claim every point: Point {
    if @has(point) {
      squared_distance(point, target) <= squared_distance(result, target)
    }
  }

  Point {
    x: if target.x - @west > @east - target.x { @west } else { @east },
    y: if target.y - @south > @north - target.y { @south } else { @north },
  }
}

spec fn Cell.meets(self, limit: Limit) -> Bool {
  any point: Point { @has(point) and limit.allows(point) }
}

spec fn Cell.nears(self, zone: Zone) -> Bool {
  any patch in zone.patches {
    every limit in patch.limits { @meets(limit) }
  }
}

pub spec fn Cell.comes_near(self, area: Area) -> Bool {
  every zone in area.zones { @nears(zone) }
}

// Tries the one point of the cell that has the best chance of keeping to the limit.
fn Cell.may_keep_to(self, limit: Limit) -> Bool {
  claim result == @meets(limit)

  best = match limit {
    :inside(circle) => @nearest_to(circle.center)
    :outside(circle) => @farthest_from(circle.center)
    :behind(line) => Point {
      x: if line.x > 0 { @west } else { @east },
      y: if line.y > 0 { @south } else { @north },
    }
  }

  limit.allows(best)
}

fn Cell.may_touch_zone(self, zone: Zone) -> Bool {
  claim every point: Point {
    if @has(point) and zone.allows(point) { result }
  }

  claim result == @nears(zone)

  zone.patches.any(patch => patch.limits.all(limit => @may_keep_to(limit)))
}

// This may be true of a cell that just misses the area, but is never false of one that doesn't.
pub fn Cell.may_touch(self, area: Area) -> Bool {
  claim every point: Point {
    if @has(point) and area.allows(point) { result }
  }

  claim if result { @comes_near(area) }

  @may_keep_to(:inside(area.bound)) and area.zones.all(zone => @may_touch_zone(zone))
}
