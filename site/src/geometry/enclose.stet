// Draws a circle that encloses all of an area.
import ./area { Area, Circle, Point, root_above, squared_distance }
import ./cell { Cell }
import ./middle { middle_of }

// These limit the work. Stopping early leaves the circle a little large, and never too small.
const most_rounds = 160
const most_cells = 1200

// A cell on the rim is small enough when this many of it would fit along the radius.
const cells_per_radius = 1000

// Returns a circle that holds the whole area, or none if the area is sure to be empty.
pub fn enclose(area: Area) -> Circle? {
  claim every point: Point {
    if area.allows(point) { result is some(circle) and circle.has(point) }
  }

  claim if result is some(circle) { circle.radius <= area.bound.radius }

  // Otherwise a search that never gave up would do, and no clause would rule a landmark out.
  claim if result is not none { comes_near(area) }

  whole = Cell.around(area.bound)
  if not whole.may_touch(area) { return none }

  var cells: List<Cell> = [whole]
  var circle = area.bound
  for _ in 0..most_rounds {
    // The cells hold the whole area after every round, which is why it's safe to stop at any of
    // them.
    invariant covers(cells, area)

    if cells.size > most_cells or not cells.any(cell => is_coarse(cell, circle)) { break }
    cells = refine(cells, area, circle)
    if cells.is_empty() { return none }
    circle = circle_round(cells, middle_of(cells, circle.center))
  }

  if circle.radius < area.bound.radius { circle } else { area.bound }
}

// Each zone has a patch, none of whose limits shuts out the whole of the square round the bound.
pub spec fn comes_near(area: Area) -> Bool { Cell.around(area.bound).comes_near(area) }

spec fn covers(cells: [Cell], area: Area) -> Bool {
  every point: Point {
    if area.allows(point) {
      any cell in cells { cell.has(point) }
    }
  }
}

// Only the cells near the rim can change the circle, so the others are left as large as they are.
// The center and the radius were rounded, so a cell on the rim may fall three steps short of it.
fn is_coarse(cell: Cell, circle: Circle) -> Bool {
  claim if result { cell.longest_side() > 0 }

  side = cell.longest_side()
  reach = F64(squared_distance(cell.farthest_from(circle.center), circle.center)).sqrt()
  side > circle.radius / cells_per_radius and reach + F64(side) / 2.0 >= F64(circle.radius - 3)
}

// Halves each coarse cell, and drops the halves that miss the area.
fn refine(cells: [Cell], area: Area, circle: Circle) -> List<Cell> {
  proved require covers(cells, area)
  claim covers(result, area)

  var kept = List<Cell>()
  for at, cell in cells {
    invariant every point: Point {
      if area.allows(point) and (any done in cells[..at] { done.has(point) }) {
        any part in kept { part.has(point) }
      }
    }

    if not is_coarse(cell, circle) {
      kept.push(cell)
      continue
    }

    (first, second) = cell.halves()
    if first.may_touch(area) { kept.push(first) }
    if second.may_touch(area) { kept.push(second) }
  }

  kept
}

fn circle_round(cells: [Cell], center: Point) -> Circle {
  claim every cell in cells {
    every point: Point {
      if cell.has(point) { result.has(point) }
    }
  }

  var most = 0
  for at, cell in cells {
    invariant every done in cells[..at] {
      squared_distance(done.farthest_from(center), center) <= most
    }

    most = max(most, squared_distance(cell.farthest_from(center), center))
  }

  Circle { center, radius: root_above(most) }
}
