// The try that's under way, with its past, and the last one that was left.
import ./course { Course, Figures }
import ./rules/lane { ticks_per_second }
import ./watch { Watch }
import ./world { World }

const seconds_in_reach = 300

// `watch` has the world that's on show. `worlds` has those of the try's latest moments. While one
// of them is on show, the try's latest state waits in `present`.
pub type Timeline {
  pub readonly watch: Watch,
  pub readonly course: Course,
  pub readonly faint: Course? = none,
  worlds: List<Frozen<World>>,
  present: Frozen<World>? = none,
}

pub fn Timeline.new(take world: World) -> Timeline {
  require world.age == 0

  watch = Watch(world)
  course = Course { moments: [Figures.of(watch.readout)] }
  Timeline { course, worlds: [Frozen.of(watch.world)], watch }
}

// The second on the clock.
pub fn Timeline.second(self) -> Int { @watch.world.second() }

// The first second that can still be reached.
pub fn Timeline.earliest(self) -> Int { @course.moments.size - @worlds.size }

pub fn Timeline.is_in_the_past(self) -> Bool { @present is not none }

// While a second goes by untouched, these are its moment's. Otherwise they're the panel's.
pub fn Timeline.figures(self, is_paused: Bool) -> Figures {
  is_passing = not is_paused and not @course.changes.has(@second())
  if is_passing { @course.moments[@second()] } else { Figures.of(@watch.readout) }
}

pub fn Timeline.recount(edit self) { @watch.recount() }

// A moment is noted by the tick that reaches it, so it can't depend on when the frames come.
pub fn Timeline.tick(edit self) {
  @resume()
  if @watch.world.is_stopped() { return }
  @watch.tick()
  if not @watch.world.is_on_the_second() { return }

  @watch.recount()
  @course.moments.push(Figures.of(@watch.readout))
  @worlds.push(Frozen.of(@watch.world))
  if @worlds.size > seconds_in_reach + 1 { _ = @worlds.remove(0) }
}

// Shows the nearest moment that's in reach. Beyond the last is the latest state.
pub fn Timeline.go_to(edit self, wanted: Int) {
  second = max(wanted, @earliest())
  latest = @present.take() else Frozen.of(@watch.world)
  is_unchanged = second * ticks_per_second == latest.age and not @course.changes.has(second)
  if second > @course.last_second() or is_unchanged {
    @watch = Watch(latest.value)
  } else {
    @watch = Watch(@worlds[second - @earliest()].value)
    @present = latest
  }
}

// If the past is on show, a new try begins there.
pub fn Timeline.resume(edit self) {
  if @present is none { return }
  (second, earliest) = (@second(), @earliest())
  @faint = @course
  @course.moments.truncate(second + 1)
  @course.changes.retain(changed => changed < second)
  @worlds.truncate(second + 1 - earliest)
  @present = none
}

// A gesture that changes nothing leaves no mark, and begins no try.
pub fn Timeline.change(edit self, apply: fn(edit World)) {
  var changed = copy @watch
  changed.change(apply)
  if changed.world.swarm == @watch.world.swarm { return }

  @resume()
  @watch = changed
  if not @course.changes.has(@second()) { @course.changes.push(@second()) }
}

pub fn Timeline.start_over(edit self) {
  var world = copy @watch.world
  world.start_over()
  self = Timeline { ..Timeline(world), faint: @course }
}
