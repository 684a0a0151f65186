// The time controls: pausing, hurrying, going back and starting over.
import ./rules/lane { ticks_per_second }
import ./session

const hurried_pace = 4.0

pub var is_paused = false
pub var is_hurried = false

// The part of a tick that has passed since the last one.
pub var unspent = 0.0

pub live figures = session.timeline.figures(@is_paused)

pub fn toggle_hurry() { @is_hurried = not @is_hurried }

pub fn toggle_pause() {
  @is_paused = not @is_paused
  if not @is_paused { session.resume() }
}

pub fn go_to(second: Int) {
  session.travel((edit timeline) => timeline.go_to(second))
  hold_still()
}

pub fn start_over() {
  session.travel((edit timeline) => timeline.start_over())
  hold_still()
}

fn hold_still() {
  @is_paused = true
  @unspent = 0.0
}

// Runs the ticks that fall in this much of the viewer's time.
pub fn advance(seconds: F64) {
  if @is_paused { return }
  @unspent += seconds * F64(ticks_per_second) * (if @is_hurried { hurried_pace } else { 1.0 })
  while @unspent >= 1 {
    session.tick()
    @unspent -= 1
  }
}
