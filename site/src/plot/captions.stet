// Places the landmarks' names so that they don't cover each other.
import ../geometry/vector { Vector }
import ./camera { Camera, plot_reach, plot_size }
import ./scene { Mark }

// A large table would bury the plot, so the least important marks past this many are left out.
const most_marks = 120

// These are generous, since the letters are larger on a small screen.
const letter_width = 8.0
const line_height = 20.0

// A mark in the plot's units. `caption` is the middle of its name, if there's room for that.
pub data Pin { mark: Mark, center: Vector, radius: F64, caption: Vector? }

data Space { middle: Vector, half_width: F64 }

// The marks come in order of importance, so those that matter get their room first.
pub fn pins_of(marks: [Mark], camera: Camera) -> List<Pin> {
  var pins = List<Pin>(), taken = List<Space>()
  for mark in marks {
    center = camera.show(mark.disc.center)
    radius = mark.disc.radius * camera.scale
    if pins.size == most_marks or center.length() - radius > plot_reach { continue }

    half_width = F64(mark.name.char_count()) * letter_width / 2.0
    spaces = spaces_by(center, radius, half_width)
    free = spaces.first_where(space => not taken.any(other => overlap(space, other)))
    space = if mark.standing == :unnamed { free } else { free else spaces[0] }
    if space is some(found) { taken.push(found) }
    pins.push(Pin { mark, center, radius, caption: space?.middle })
  }

  pins
}

// Below the mark or above it. A name is nudged inward if the mark is in sight and it wouldn't be.
fn spaces_by(center: Vector, radius: F64, half_width: F64) -> List<Space> {
  edge = plot_size / 2.0
  room = max(edge - half_width, 0.0)
  x = if center.x.abs() < edge { center.x.clamp(-room, room) } else { center.x }
  gap = (if radius < 45.0 { max(radius, 4.0) } else { 4.0 }) + line_height / 2.0
  [center.y + gap, center.y - gap].map(y => Space { middle: Vector { x, y }, half_width })
}

fn overlap(a: Space, b: Space) -> Bool {
  (a.middle.x - b.middle.x).abs() < a.half_width + b.half_width
    and (a.middle.y - b.middle.y).abs() < line_height
}
