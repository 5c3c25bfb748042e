// The canvas: painting it in every frame, and turning the pointer into aims and casts.
import browser
import extra/gestures
import ./aim
import ./picture/layout { Camera, Point, is_in_ring, tile_aimed_at }
import ./picture/motion { Motion }
import ./picture/picture { Frame }
import ./rules/hex { Tile }
import ./rules/seabed { Seabed }
import ./scene
import ./settings

// How far a pointer can stray, in pixels, and still mean the same spot.
const mouse_slack = 6.0
const finger_slack = 14.0

var pointers = gestures.Pointers.new()

// Where the pointer last chose a tile, and the seabed and Hint's ring as they were then. Those move
// under a pointer that's resting, so the hook stays on that tile, and a second click hauls it
// again.
data Rest { spot: Point, seabed: Seabed, ringed: Tile? }

var rest: Rest? = none

pub view Stage() {
  <canvas
    id="sea"
    role="application"
    tabindex="0"
    aria-label="The sea. The arrow keys move the hook, and Enter {if scene.mode == :charting { "edits" } else { "hauls" }}."
    on.keydown.enter.prevent={if not event.repeat { scene.act() }}
    on.keydown.space.prevent={if not event.repeat { scene.act() }}
    on.mount={await animate(element)}
    on.pointerdown={if event.button == 0 { @pointers.press(event) }}
    on.pointermove={move(event)}
    on.pointerup={if @pointers.lift(event) { tap(event) }}
    // Otherwise the browser follows a tap with a click, on any banner that the cast brought down.
    on.touchend.prevent={}
    on.pointercancel={@pointers.cancel(event)}
    on.pointerleave={if not event.touch { leave() }}
  ></canvas>
}

fn move(event: PointerEvent) {
  is_sliding = @pointers.move(event) is not none
  if is_sliding or not event.touch { follow(event) }
}

// A finger can't hover, so its first tap on a tile only aims.
fn tap(event: PointerEvent) {
  aimed_before = copy aim.tile
  follow(event)
  if edit @rest is some(rest) { rest.spot = Point { x: event.x, y: event.y } }
  if not event.touch or aim.tile == aimed_before { scene.act() }
}

fn follow(event: PointerEvent) {
  spot = Point { x: event.x, y: event.y }
  point = Camera { width: event.width, height: event.height }.to_picture(event.x, event.y)
  slack = if event.touch { finger_slack } else { mouse_slack }
  (seabed, ringed) = (scene.voyage.coast.seabed, scene.hinted_tile)

  // A finger is lifted between taps, so one that comes down in a ring has been aimed at it.
  if event.touch and is_in_ring(seabed, ringed, point) { @rest = none }

  // Being near isn't enough, since the next tile may be nearer than the slack, and a key may have
  // taken the hook elsewhere.
  if @rest is some(rest)
      and rest.spot.distance(spot) < slack
      and aim.tile is some(hooked)
      and tile_aimed_at(rest.seabed, rest.ringed, point) == hooked {
    return
  }

  @rest = Rest { spot, seabed, ringed }
  aim.set(tile_aimed_at(seabed, ringed, point))
}

fn leave() {
  @rest = none
  aim.set(none)
}

fn animate(canvas: HTMLCanvasElement) {
  pen = canvas.get_context("2d") else return
  var motion = Motion(scene.voyage.level)
  var last_frame = await Window.next_frame()
  loop {
    now = await Window.next_frame()
    aimed = scene.preview?.aimed
    if Window.matches_media("(prefers-reduced-motion: reduce)") {
      motion.skip(scene.voyage, aimed)
    } else {
      // A hidden tab gets no frames, so a long gap counts as a short one.
      motion.advance(min(now - last_frame, 100.0) / 1000.0, scene.voyage, aimed)
    }

    last_frame = now
    frame = Frame {
      voyage: scene.voyage,
      preview: scene.preview,
      prospects: scene.prospects,
      hinted: scene.hinted_tile,
      shows_heights: settings.shows_heights,
      motion,
    }

    frame.draw(pen, fit(canvas, pen))
  }
}

// Gives the canvas a pixel for each of the screen's, and has the pen count in CSS pixels.
fn fit(canvas: HTMLCanvasElement, pen: CanvasRenderingContext2D) -> Camera {
  camera = Camera { width: F64(canvas.client_width), height: F64(canvas.client_height) }
  ratio = min(window.device_pixel_ratio, 2.0)
  (width, height) = ((camera.width * ratio).round(), (camera.height * ratio).round())
  if F64(canvas.width) != width or F64(canvas.height) != height {
    canvas.width = width
    canvas.height = height
  }

  pen.set_transform(ratio, 0, 0, ratio, 0, 0)
  camera
}
