// The map, and the loop that draws it.
import browser
import gpu
import graphics
import ./draw/scene { Scene }
import ./session

var screen: HTMLCanvasElement? = none
var has_gpu: Bool? = none

// A browser may take its GPU away, as after a long sleep, and then have none for a while.
task find_gpu {
  loop {
    @has_gpu = await gpu.start()
    if @has_gpu == true {
      await gpu.lost()
      @has_gpu = none
    }

    await sleep(2s)
  }
}

task play {
  run while @has_gpu == true and @screen is some(canvas)

  var scene = Scene(), edition = 0
  var last_frame = await Window.next_frame()
  loop {
    now = await Window.next_frame()
    seconds = (now - last_frame) / 1000.0
    last_frame = now

    if edition != session.edition and session.latest_chart is some(chart) {
      scene.fields.load(chart)
      edition = session.edition
    }

    scene.animate(F32(min(seconds, 0.05)))
    graphics.resize_to_display(canvas, most_pixels: 2_500_000)
    scene.draw(canvas)
  }
}

pub view BayMap() {
  <div class="map">
    <canvas role="img" aria-label="A map of the delta" on.mount={@screen = element}></canvas>
    if @has_gpu == false {
      <p class="alert">"This page needs a browser with WebGPU."</p>
    }
  </div>
}
