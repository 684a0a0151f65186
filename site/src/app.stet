// The page.
import browser
import gpu
import widgets/tooltips
import ./frames
import ./views/chart { Chart }
import ./views/panel { Panel }
import ./views/stage { Stage }
import ./views/toolbar { Toolbar }

var has_gpu: Bool? = none

// A browser may take its GPU away, as after a long sleep, and then have none for a while.
task find_gpu {
  loop {
    @has_gpu = await gpu.start()
    if @has_gpu == true {
      await gpu.lost()
      @has_gpu = none
    }

    await sleep(2s)
  }
}

task play {
  run while @has_gpu == true and stage.canvas is some(canvas)

  await frames.play(canvas)
}

view Page() {
  <main class="dark">
    <Panel/>
    <Stage/>
    if @has_gpu == false { <p class="no-gpu">"This page needs WebGPU."</p> }
    <Toolbar/>
    <Chart/>
    <tooltips.Tooltips/>
  </main>
}
