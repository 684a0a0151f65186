// The try that's under way, with its past, and the last one that was left.
import ./course { Course, Figures }
import ./rules/fair_play { is_fair_tick }
import ./rules/lane { ticks_per_second }
import ./rules/swarm { have_started_over }
import ./watch { Watch }
import ./world { World }

// The claims here spell out 30 for `ticks_per_second`, 300 for this, and 301 for the moments that
// 300 seconds span. That pins the values: changing a constant fails the proof.
const seconds_in_reach = 300

// `watch` has the world that's on show. `worlds` has those of the try's latest moments. While one
// of them is on show, the try's latest state waits in `present`.
pub type Timeline {
  pub readonly watch: Watch,
  pub readonly course: Course,
  pub readonly faint: Course? = none,
  worlds: List<Frozen<World>>,
  present: Frozen<World>? = none,
}
  claim 0 < @worlds.size <= min(@course.moments.size, 301)
  // Each moment that's in reach is the world at that second, and the chart's figures are true of
  // it.
  claim every k, world in @worlds {
    second = @course.moments.size - @worlds.size + k
    world.age == second * 30 and @course.moments[second].are_true_of(world.swarm.peers)
  }
  // No second has gone by without a moment.
  claim 0 <= (@present?.age else @watch.world.age) - @course.last_second() * 30 < 30
  // Until a tick or a marked change follows the last moment, that's the latest state too.
  claim if not @course.changes.has(@course.last_second()) {
    latest = @present?.value else @watch.world
    latest.age % 30 > 0 or identical(latest, @worlds[@worlds.size - 1].value)
  }
  claim every second in @course.changes { second < @course.moments.size }
  // The past that's on show is exactly one of those moments.
  claim if @present is not none {
    k = @watch.world.age / 30 - (@course.moments.size - @worlds.size)
    0 <= k < @worlds.size and identical(@watch.world, @worlds[k].value)
  }

pub fn Timeline.new(take world: World) -> Timeline {
  require world.age == 0
  claim result.begins_with(world) and result.faint is none

  watch = Watch(world)
  course = Course { moments: [Figures.of(watch.readout)] }
  Timeline { course, worlds: [Frozen.of(watch.world)], watch }
}

// The second on the clock.
pub fn Timeline.second(self) -> Int { @watch.world.second() }

// The first second that can still be reached.
pub fn Timeline.earliest(self) -> Int { @course.moments.size - @worlds.size }

pub fn Timeline.is_in_the_past(self) -> Bool { @present is not none }

// While a second goes by untouched, these are its moment's. Otherwise they're the panel's.
pub fn Timeline.figures(self, is_paused: Bool) -> Figures {
  claim if @watch.readout.is_count_of(@watch.world.swarm.peers) {
    is_live = is_paused or @course.changes.has(@second())
    result.are_true_of((if is_live { @watch.world } else { @moment(@second()) }).swarm.peers)
  }

  is_passing = not is_paused and not @course.changes.has(@second())
  if is_passing { @course.moments[@second()] } else { Figures.of(@watch.readout) }
}

pub fn Timeline.recount(edit self) {
  claim @has_same_tries(old self) and identical(@watch.world, old @watch.world)

  @watch.recount()
}

// A moment is noted by the tick that reaches it, so it can't depend on when the frames come.
pub fn Timeline.tick(edit self) {
  spec was = old @watch.world
  claim @goes_on_from(old self) and @course.changes == (old self).changes_so_far()

  // What comes next depends on the world that's on show, and on nothing else.
  claim identical(@watch.world, if was.is_stopped() { was } else { ticked(was) })
  claim was.is_stopped() or is_fair_tick(was.swarm.peers, @watch.world.swarm.peers)
  claim if @second() > old @second() { identical(@moment(@second()), @watch.world) }

  @resume()
  if @watch.world.is_stopped() { return }
  @watch.tick()
  if not @watch.world.is_on_the_second() { return }

  @watch.recount()
  @course.moments.push(Figures.of(@watch.readout))
  @worlds.push(Frozen.of(@watch.world))
  if @worlds.size > seconds_in_reach + 1 { _ = @worlds.remove(0) }
}

// Shows the nearest moment that's in reach. Beyond the last is the latest state.
pub fn Timeline.go_to(edit self, wanted: Int) {
  spec nearest = max(wanted, old @earliest())
  claim @has_same_tries(old self)
  claim @watch.readout.is_count_of(@watch.world.swarm.peers)
  claim @is_in_the_past()
    == (nearest <= @course.last_second()
      and (nearest * 30 < @latest().age or @course.changes.has(nearest)))
  claim identical(
    @watch.world,
    if nearest > @course.last_second() { @latest() } else { @moment(nearest) },
  )

  earliest = @earliest()
  second = max(wanted, earliest)
  latest = @present.take() else Frozen.of(@watch.world)
  is_unchanged = second * ticks_per_second == latest.age and not @course.changes.has(second)
  if second > @course.last_second() or is_unchanged {
    @watch = Watch(latest.value)
  } else {
    @watch = Watch(@worlds[second - earliest].value)
    @present = latest
  }
}

// If the past is on show, a new try begins there.
pub fn Timeline.resume(edit self) {
  claim @goes_on_from(old self) and @course.changes == (old self).changes_so_far()
  claim identical(@watch, old @watch) and @earliest() == old @earliest()

  if @present is none { return }
  (second, earliest) = (@second(), @earliest())
  @faint = @course
  @course.moments.truncate(second + 1)
  @course.changes.retain(changed => changed < second)
  @worlds.truncate(second + 1 - earliest)
  @present = none
}

// A gesture that changes nothing leaves no mark, and begins no try.
pub fn Timeline.change(edit self, apply: fn(edit World)) {
  claim if @watch.world.swarm == old @watch.world.swarm {
    identical(self, old self)
  } else {
    @goes_on_from(old self)
      and @watch.world.age == old @watch.world.age
      and @watch.readout.is_count_of(@watch.world.swarm.peers)
      and every second: Int {
        @course.changes.has(second)
          == (second == @second() or (old self).changes_so_far().has(second))
      }
  }

  var changed = copy @watch
  changed.change(apply)
  if changed.world.swarm == @watch.world.swarm { return }

  @resume()
  if not @course.changes.has(@second()) { @course.changes.push(@second()) }
  @watch = changed
}

pub fn Timeline.start_over(edit self) {
  claim have_started_over(old @watch.world.swarm.peers, @watch.world.swarm.peers)
  claim @watch.world.swarm.star == old @watch.world.swarm.star
  claim @begins_with(@watch.world) and @faint == some(old @course)

  var world = copy @watch.world
  world.start_over()
  self = Timeline { ..Timeline(world), faint: @course }
}

// ## What each of those keeps, as the claims state it

pub spec fn Timeline.moment(self, second: Int) -> World { @worlds[second - @earliest()].value }

pub spec fn Timeline.latest(self) -> World { @present?.value else @watch.world }

// A claim can't call what edits its argument, so this ticks a copy.
pub fn ticked(world: World) -> World {
  var next = copy world
  next.tick()
  next
}

// This world is on show, and is moment 0 of a try that has nothing else yet.
pub spec fn Timeline.begins_with(self, world: World) -> Bool {
  not @is_in_the_past()
    and @course.moments.size == 1
    and @course.changes.is_empty()
    and identical(@watch.world, world)
    and identical(@moment(0), world)
}

// Whatever is on show, nothing has been lost.
pub spec fn Timeline.has_same_tries(self, before: Timeline) -> Bool {
  @course == before.course
    and @faint == before.faint
    and identical(@worlds, before.worlds)
    and identical(@latest(), before.latest())
}

// The changes that led to the world on show.
pub spec fn Timeline.changes_so_far(self) -> [Int] {
  if @is_in_the_past() {
    @course.changes.filter(second => second < @second())
  } else {
    @course.changes
  }
}

// The history up to what was on show is kept, and only what's over 300 seconds old drops out of
// reach. A try is left exactly when that was the past.
pub spec fn Timeline.goes_on_from(self, before: Timeline) -> Bool {
  not @is_in_the_past()
    and @faint == (if before.is_in_the_past() { some(before.course) } else { before.faint })
    and before.second() <= @second() == @course.last_second()
    and @earliest() == max(before.earliest(), @second() - 300)
    and every second in 0..=before.second() {
      @course.moments[second] == before.course.moments[second]
        and (second < @earliest() or identical(@moment(second), before.moment(second)))
    }
}
