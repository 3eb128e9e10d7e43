// Maps metres on the sheet to the plot's own units, in which y runs downward.
import ../geometry/shape { Shape }
import ../geometry/vector { Vector }
import ./outlines { outlines_of }
import ./scene { Bounds }

// The plot always shows a square this wide round (0, 0). A frame that isn't square shows more.
pub const plot_size = 600.0
pub const plot_reach = 1200.0

const filled_share = 0.84
const least_grid_gap = 55.0

// `middle` is the place that's drawn at (0, 0), and `scale` is units for each metre.
pub data Camera { middle: Vector, scale: F64 }

pub fn Camera.fitting(bounds: Bounds) -> Camera {
  Camera {
    middle: bounds.low.halfway_to(bounds.high),
    scale: filled_share * plot_size / max(bounds.size(), 10.0),
  }
}

// The camera after the picture has been enlarged about (0, 0), and then moved.
pub fn Camera.adjusted(self, zoom: F64, shift: Vector) -> Camera {
  scale = @scale * zoom
  Camera { middle: @middle.minus(Vector { x: shift.x / scale, y: -shift.y / scale }), scale }
}

pub fn Camera.show(self, place: Vector) -> Vector {
  Vector { x: (place.x - @middle.x) * @scale, y: (@middle.y - place.y) * @scale }
}

pub fn Camera.path_of(self, shape: Shape) -> Text {
  lines = outlines_of(shape).map(line => line.map(place => {
    point = @show(place)
    "{point.x.to_fixed(1)},{point.y.to_fixed(1)}"
  }))

  lines.map(points => "M {points.join(" ")} Z").join(" ")
}

// The metres between grid lines: 1, 2 or 5 times a power of ten.
pub fn Camera.grid_metres(self) -> F64 {
  least = max(least_grid_gap / @scale, 1.0)
  power = 10.0.pow(least.log10().floor())
  power * ([1.0, 2.0, 5.0].first_where(step => step * power >= least) else 10.0)
}

pub fn Camera.grid_path(self) -> Text {
  gap = @grid_metres() * @scale
  origin = @show(Vector {})
  count = (plot_reach / gap).to_int_clamped(0, 100) + 1
  var path = ""
  for i in -count..=count {
    (x, y) = (origin.x.floor_mod(gap) + F64(i) * gap, origin.y.floor_mod(gap) + F64(i) * gap)
    path.add(
      "M {x.to_fixed(1)},{-plot_reach} V {plot_reach} M {-plot_reach},{y.to_fixed(1)} H {plot_reach} "
    )
  }

  path
}
