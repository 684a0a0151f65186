// The controls under the stage.
import icons { Icon }
import ../hand { Tool }
import ../playback
import ../session

pub view Toolbar() {
  <footer>
    <Tools/>
    <Pace/>
    <p class="hint muted">{session.tool.hint}</p>
  </footer>
}

view Tools() {
  <div class="segmented" role="group" aria-label="Tools">
    for tool in Tool.all {
      <button aria-pressed={session.tool == tool} on.click={session.choose_tool(tool)}>
        match tool {
          :look => <Icon name={icons.eye}/>
          :link => <Icon name={icons.link}/>
          :throttle => <Icon name={icons.snail}/>
          :cut => <Icon name={icons.scissors}/>
          :drop => <Icon name={icons.image_down}/>
          :remove => <Icon name={icons.eraser}/>
        }
        {tool.label}
      </button>
    }
  </div>
}

view Pace() {
  <div class="row pace">
    <button
      class="ghost icon"
      aria-label="Pause"
      data-tip="Pause"
      aria-pressed={playback.is_paused}
      on.click={playback.toggle_pause()}
    >
      <Icon name={icons.pause}/>
    </button>
    <button
      class="ghost icon"
      aria-label="Hurry"
      data-tip="Hurry"
      aria-pressed={playback.is_hurried}
      on.click={playback.toggle_hurry()}
    >
      <Icon name={icons.fast_forward}/>
    </button>
    <button
      class="ghost icon"
      aria-label="Start over"
      data-tip="Start over"
      on.click={playback.start_over()}
    >
      <Icon name={icons.rotate_ccw}/>
    </button>
    <button
      class="ghost icon"
      aria-label="New islands"
      data-tip="New islands"
      on.click={session.make_sea()}
    >
      <Icon name={icons.shuffle}/>
    </button>
  </div>
}
