// The canvas, and the loop that moves everything on and draws it.
import browser
import gpu
import graphics
import shading { Vec2, vec2 }
import extra/zoomable/buttons
import ./camera { middle_of }
import ./controls
import ./focus
import ./game
import ./keys
import ./pen
import ./phone
import ./picking
import ./scene/marks { Mark }
import ./scene/scene { Scene }
import ./viewpoint

// A hidden tab gets no frames, so the time between two is limited.
const longest_frame_ms = 250.0

var screen: HTMLCanvasElement? = none
var has_gpu: Bool? = none

// A browser may take its GPU away, as after a long sleep, and then have none for a while.
task find_gpu {
  loop {
    @has_gpu = await gpu.start()
    if @has_gpu == true {
      await gpu.lost()
      @has_gpu = none
    }

    await sleep(2s)
  }
}

task open_floor {
  restart on game.seed

  viewpoint.pull_back_from(game.current.home)
}

// The camera goes to meet the admirer, and then follows the streamer if there is one.
task film_ending {
  run while game.current.revealed() is some(admirer)

  viewpoint.move_in_on(middle_of(admirer), squares: 6)
  await sleep(1400ms)
  if game.current.stage == :united { viewpoint.pull_back(seconds: 2.6) }
}

task play {
  run while @has_gpu == true and @screen is some(canvas)
  restart on game.seed

  var scene = Scene(game.current.floor, game.current.home)
  var last_frame = await Window.next_frame()
  loop {
    now = await Window.next_frame()
    seconds = F32(min(now - last_frame, longest_frame_ms) / 1000.0)
    last_frame = now
    graphics.resize_to_display(canvas)
    viewpoint.step(
      vec2(F32(max(canvas.client_width, 1)), F32(max(canvas.client_height, 1))),
      seconds,
    )
    scene.show(game.lit_drawing)
    scene.cross_off(game.crosses)
    scene.follow(game.current)
    scene.step(seconds)
    scene.draw(canvas, viewpoint.lens, guides())
  }
}

fn guides() -> List<Mark> {
  var all = List<Mark>()
  for center in nib_places() {
    all.push(Mark { kind: :nib, center, radius: F32(pen.nib.radius) + 0.5 })
  }

  if game.tracing is some(laid) {
    all.append(marks.of_tracing(laid))
  } else if picking.picked is some(spot) {
    all.push(Mark { kind: :frame, center: middle_of(spot), radius: marks.frame_radius })
  }

  if phone.ringing is some(spot) {
    all.push(Mark { kind: :ringing, center: middle_of(spot), radius: 5 })
  }

  all
}

fn nib_places() -> List<Vec2> {
  var places = List<Vec2>()
  if game.current.stage != :courting or game.is_tracing { return places }
  if keys.are_in_use { places.push(viewpoint.lens.aim) }
  if controls.hover is some(pixel) and not controls.is_moving {
    places.push(viewpoint.lens.to_floor(pixel))
  }

  places
}

pub view Stage() {
  <canvas
    id={focus.floor_id}
    role="img"
    aria-label="A dark office floor with forty thousand sleeping fax machines"
    class.moving={controls.is_moving or game.is_tracing}
    tabindex="0"
    autofocus
    on.mount={@screen = element}
    on.pointerdown={
      keys.stand_down()
      controls.press(event)
    }
    on.pointermove={controls.move(event)}
    on.pointerup={controls.lift(event)}
    on.pointercancel={controls.cancel(event)}
    on.pointerleave={controls.leave()}
    // The click that follows a tap would land on the card that the tap has just brought up.
    on.touchend.prevent={focus.give_to_floor()}
    on.wheel={controls.turn_wheel(event)}
    on.keydown={keys.press(event)}
    on.keyup={keys.release(event)}
    on.blur={keys.stand_down()}
    on.contextmenu={event.prevent_default()}
  ></canvas>
  <NameTag/>
  if keys.are_in_use and game.current.stage == :courting { <Crosshair/> }
  <buttons.Buttons
    can_zoom_in={viewpoint.lens.shot.zoom < viewpoint.lens.closest_zoom()}
    can_zoom_out={viewpoint.lens.shot.zoom > 1}
    on.zoom={viewpoint.zoom_by(F32(value))}
  />
  if @has_gpu == false { <p class="no-gpu" role="alert">"This page needs WebGPU."</p> }
}

view Crosshair() {
  live pixel = viewpoint.lens.to_window(keys.crosshair)

  <span class="crosshair" style.left="{@pixel.x}px" style.top="{@pixel.y}px"></span>
  if picking.picked is none {
    <p class="key-help">
      if game.is_tracing {
        "The arrows slide the tracing. Escape puts it away."
      } else {
        "Hold Space to draw with the arrows. Enter zooms in, then picks."
      }
    </p>
  }
}

view NameTag() {
  live pixel = viewpoint.lens.to_window(middle_of(game.current.home) - vec2(0, 0.5))

  <span class="name-tag" style.left="{@pixel.x}px" style.top="{@pixel.y}px">"You"</span>
}
