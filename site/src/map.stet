// The map, and the loop that draws it.
import browser
import gpu
import graphics
import vectors { vec2 }
import ./draw/framing
import ./draw/scene { Scene }
import ./grip { Pointer }
import ./hand
import ./legend
import ./rules/grid { Place }
import ./session
import ./traces { Traces }
import ./waiting { Progress }

var screen: HTMLCanvasElement? = none
var has_gpu: Bool? = none

// A browser may take its GPU away, as after a long sleep, and then have none for a while.
task find_gpu {
  loop {
    @has_gpu = await gpu.start()
    if @has_gpu == true {
      await gpu.lost()
      @has_gpu = none
    }

    await sleep(2s)
  }
}

task play {
  run while @has_gpu == true and @screen is some(canvas)

  var scene = Scene()
  var last_frame = await Window.next_frame()
  loop {
    now = await Window.next_frame()
    seconds = (now - last_frame) / 1000.0
    last_frame = now

    if session.latest_chart is some(chart) { scene.fields.load(chart) }
    scene.animate(session.shown, F32(min(seconds, 0.05)))
    graphics.resize_to_display(canvas, most_pixels: 2_500_000)
    scene.draw(canvas, session.shown, legend.shown)
  }
}

fn place_of(event: PointerEvent) -> Place {
  framing.place_at(event.x / max(event.width, 1.0), event.y / max(event.height, 1.0))
}

fn pointer_of(event: PointerEvent) -> Pointer { Pointer { id: event.id, is_finger: event.touch } }

fn hear_arrow(event: KeyEvent) {
  step = grip.arrow_step(event.key) else return
  event.prevent_default()

  // A key that's held down crosses the map faster.
  hand.follow(:nudge(if event.repeat { step * 2.0 } else { step }, event.shift))
}

// Markup that's centered on a place on the map.
view Pin(place: Place, children: view()) {
  at = framing.percent_of(place)

  <div class="pin" style.left="{at.x}%" style.top="{at.y}%">children()</div>
}

pub view BayMap() {
  <div class="map" class.left-alone={session.side == :alone}>
    <canvas
      role="application"
      aria-label="A map of the delta. The arrow keys move your tool, and holding Shift uses it."
      tabindex="0"
      on.mount={@screen = element}
      on.pointerdown={
        if event.button == 0 { hand.follow(:press(pointer_of(event), place_of(event))) }
      }
      on.pointermove={hand.follow(:move(pointer_of(event), place_of(event)))}
      on.pointerup={hand.follow(:lift(pointer_of(event)))}
      on.pointercancel={hand.follow(:lift(pointer_of(event)))}
      on.pointerleave={hand.follow(:leave(pointer_of(event)))}
      on.keydown={hear_arrow(event)}
      on.keyup={if not event.shift { hand.follow(:end_run) }}
      on.blur={hand.follow(:end_run)}
    ></canvas>
    <Traces/>
    for village in session.shown.villages key village.name {
      <Pin place={village.place + vec2(0.0, 8.0)}>
        <span class="name {village.fortune().name}">{village.name}</span>
        if village.fortune() == :too_high {
          <small class="too_high">{village.fortune().word}</small>
        }
      </Pin>
    }
    if session.shown.fresh_breach is some(gap) {
      <Pin place={gap.from.mix(gap.to, 0.5)}><div class="breach"></div></Pin>
    }
    if hand.place is some(place) {
      <Pin place={place}><div class="cursor cursor-{hand.tool.name}"></div></Pin>
    }
    if session.side == :alone { <p class="banner" role="status">"The bay left alone"</p> }
    if session.wait is some(wait) { <Progress wait={wait}/> }
    if @has_gpu == false {
      <p class="alert">"This page needs a browser with WebGPU."</p>
    }
  </div>
}
