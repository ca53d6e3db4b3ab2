// The page: it passes input on to play.stet, and steps and draws the world on each frame.
import browser
import gpu
import graphics
import extra/gestures
import ./draw/scene { Scene }
import ./panels/coat_card { CoatCard }
import ./panels/tally { Tally }
import ./panels/toolbar { Toolbar }
import ./play

var screen: HTMLCanvasElement? = none
var has_gpu: Bool? = none

// A browser may take its GPU away, as after a long sleep, and then have none for a while. The town
// isn't kept on the GPU, so it goes on from where it was.
task find_gpu {
  loop {
    @has_gpu = await gpu.start()
    if @has_gpu == true {
      await gpu.lost()
      @has_gpu = none
    }

    await sleep(2s)
  }
}

task animate {
  run while @has_gpu == true and @screen is some(canvas)

  var scene = Scene(play.world)
  var last_frame = await Window.next_frame()
  loop {
    now = await Window.next_frame()

    // A hidden tab gets no frames, so the gap is limited.
    seconds = min((now - last_frame) / 1000.0, 0.25)
    last_frame = now
    (width, height) = size_of(canvas)
    play.step(seconds, width, height)
    graphics.resize_to_display(canvas)
    if scene.revision != play.world.revision { scene = Scene(play.world) }
    play.with_sight(sight => scene.draw(canvas, sight, play.drag))
  }
}

fn size_of(canvas: HTMLCanvasElement) -> (F64, F64) {
  (F64(max(canvas.client_width, 1)), F64(max(canvas.client_height, 1)))
}

fn open(canvas: HTMLCanvasElement) {
  (width, height) = size_of(canvas)
  play.open_camera(width, height)
  @screen = canvas
}

view Page() {
  <main class="light" on.keydown.escape={play.light_up(none)}>
    <canvas
      class="tool-{play.tool.name}"
      role="img"
      aria-label="A town sewn from cloth, where coats travel from house to house along ties of red yarn."
      tabindex="0"
      on.mount={open(element)}
      on.pointerdown={play.press(event)}
      on.pointermove={play.move(event)}
      on.pointerup={play.lift(event)}
      on.pointercancel={play.cancel(event)}
      on.contextmenu={event.prevent_default()}
      on.wheel.prevent={play.move_camera(gestures.wheel(event, always_zooms: true))}
      on.keydown={play.press_key(event)}
      on.keyup={if event.key == "Tab" { play.show_needle() }}
      on.blur={play.put_needle_away()}
    ></canvas>
    if play.has_needle {
      (x, y) = play.needle
      <i class="needle" class.down={play.drag is not none} style.left="{x}px" style.top="{y}px"></i>
    }
    if @has_gpu == false {
      <p class="label no-gpu">"This page needs WebGPU."</p>
    } else {
      if play.lit is some(lit) { <CoatCard coat={lit.coat}/> }
      <Tally/>
      <Toolbar/>
    }
  </main>
}
