// The plot: each clause's region, the area where they overlap, the circle and the landmarks.
import extra/gestures
import extra/zoomable/buttons { Buttons }
import ../geometry/vector { Disc, Vector }
import ../plot/camera { Camera, plot_reach, plot_size }
import ../plot/captions { Pin, pins_of }
import ../plot/scene { Scene, Sketch }
import ../words { length_in_words }
import ./badges { ink_of }

const least_zoom = 1.0 / 64.0
const most_zoom = 256.0

pub view Plot(scene: Scene) {
  var pointers = gestures.Pointers.new()
  var place = gestures.Placement {}
  live camera =
    Camera.fitting(scene.focus).adjusted(@place.scale, Vector { x: @place.x, y: @place.y })

  fn follow(motion: gestures.Motion) {
    @place.follow(motion, min_scale: least_zoom, max_scale: most_zoom)
  }

  // A scale of zero stands for going back to the first view.
  fn nudge(motion: gestures.Motion) {
    if motion.scale == 0.0 {
      @place = gestures.Placement {}
    } else {
      follow(gestures.Motion { ..motion, x: 0.0, y: 0.0 })
    }
  }

  <figure class="plot">
    <div class="frame">
      <svg
        viewBox="{-plot_size / 2.0} {-plot_size / 2.0} {plot_size} {plot_size}"
        role="img"
        aria-label="Plot of the possible area"
        tabindex="0"
        on.pointerdown={@pointers.press(event)}
        on.pointermove={
          if @pointers.move(event) is some(motion) { follow(in_units(motion, event)) }
        }
        on.pointerup={@pointers.lift(event)}
        on.pointercancel={@pointers.cancel(event)}
        on.wheel.prevent={follow(in_units(gestures.wheel(event, always_zooms: true), event))}
        on.keydown={
          motion = gestures.key(event, plot_size, plot_size) else return
          event.prevent_default()
          nudge(motion)
        }
      >
        <Picture scene={scene} camera={@camera}/>
      </svg>
      <span class="north" aria-hidden="true">"↑" <br/> "N"</span>
      <Buttons
        can_zoom_in={@place.scale < most_zoom}
        can_zoom_out={@place.scale > least_zoom}
        on.zoom={nudge(gestures.Motion { x: 0.0, y: 0.0, scale: value })}
      />
    </div>
    <figcaption>
      if not scene.sketches.is_empty() { <span class="key area-key">"Possible area"</span> }
      if scene.circle is not none { <span class="key circle-key">"Reported circle"</span> }
      <span class="key grid-key">"Squares of {length_in_words(@camera.grid_metres())}"</span>
      for name in scene.owners { <span class="owner">"{name} doesn't narrow the area"</span> }
    </figcaption>
  </figure>
}

// A gesture is in pixels from the frame's corner, and the plot's square is fitted in its middle.
fn in_units(motion: gestures.Motion, event: PointerEvent) -> gestures.Motion {
  unit = plot_size / max(min(event.width, event.height), 1.0)
  gestures.Motion {
    ..motion,
    x: (motion.x - event.width / 2.0) * unit,
    y: (motion.y - event.height / 2.0) * unit,
    dx: motion.dx * unit,
    dy: motion.dy * unit,
  }
}

view Picture(scene: Scene, camera: Camera) {
  <pattern
    id="hatch"
    width="7"
    height="7"
    patternUnits="userSpaceOnUse"
    patternTransform="rotate(45)"
  >
    <rect class="hatch-ground" width="7" height="7"/>
    <rect class="hatch-line" width="1.2" height="7"/>
  </pattern>
  <path class="grid" d={camera.grid_path()}/>
  for number, sketch in scene.sketches key number {
    <SketchPicture number={number} sketch={sketch} camera={camera}/>
  }

  if scene.circle is some(circle) { <CirclePicture circle={circle} camera={camera}/> }
  for i, pin in reverse pins_of(scene.marks, camera) key i { <PinPicture pin={pin}/> }
}

view SketchPicture(number: Size, sketch: Sketch, camera: Camera) {
  for i, (clause, shape) in sketch.shapes key i {
    path = camera.path_of(shape)
    <clipPath id="inside-{number}-{i}"><path d={path}/></clipPath>

    // A shape's figures overlap, so its line is only drawn outside them all.
    <mask
      id="outside-{number}-{i}"
      maskUnits="userSpaceOnUse"
      x={-plot_reach}
      y={-plot_reach}
      width={2.0 * plot_reach}
      height={2.0 * plot_reach}
    >
      <Everywhere fill="white"/>
      <path d={path} fill="black"/>
    </mask>
    <g class="region ink-{ink_of(clause)}">
      <path class="wash" d={path}/>
      <path class="edge" d={path} mask="url(#outside-{number}-{i})"/>
    </g>
  }

  if not sketch.shapes.is_empty() { <Overlap number={number} count={sketch.shapes.size}/> }
}

// Hatches what's inside the first `count` shapes of a sketch, by clipping to each in turn.
view Overlap(number: Size, count: Size) {
  if count == 0 {
    <Everywhere class="possible-area" fill="url(#hatch)"/>
  } else {
    <g clip-path="url(#inside-{number}-{count - 1})">
      <Overlap number={number} count={count - 1}/>
    </g>
  }
}

view Everywhere(...rect) {
  <rect x={-plot_reach} y={-plot_reach} width={2.0 * plot_reach} height={2.0 * plot_reach} .../>
}

view CirclePicture(circle: Disc, camera: Camera) {
  center = camera.show(circle.center)

  <g class="reported">
    <circle cx={center.x} cy={center.y} r={circle.radius * camera.scale}/>
    <path d="M {center.x - 8.0},{center.y} h 16 m -8,-8 v 16"/>
  </g>
}

view PinPicture(pin: Pin) {
  <g class="pin {pin.mark.standing.name}">
    <circle class="extent" cx={pin.center.x} cy={pin.center.y} r={pin.radius}/>
    <circle class="dot" cx={pin.center.x} cy={pin.center.y} r="3"/>
    if pin.caption is some(caption) {
      <text x={caption.x} y={caption.y}>
        if pin.mark.standing == :possible { "{pin.mark.name}?" } else { "{pin.mark.name}" }
      </text>
    }
  </g>
}
