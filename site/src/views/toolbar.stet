// The controls under the stage.
import icons { Icon }
import ../session

pub view Toolbar() {
  <footer>
    <div class="row">
      <Pace/>
    </div>
  </footer>
}

view Pace() {
  <div class="row pace">
    <button
      class="ghost icon"
      aria-label="Pause"
      data-tip="Pause"
      aria-pressed={session.is_paused}
      on.click={session.toggle_pause()}
    >
      <Icon name={icons.pause}/>
    </button>
    <button
      class="ghost icon"
      aria-label="Hurry"
      data-tip="Hurry"
      aria-pressed={session.is_hurried}
      on.click={session.toggle_hurry()}
    >
      <Icon name={icons.fast_forward}/>
    </button>
    <button
      class="ghost icon"
      aria-label="New islands"
      data-tip="New islands"
      on.click={session.make_sea()}
    >
      <Icon name={icons.shuffle}/>
    </button>
  </div>
}
