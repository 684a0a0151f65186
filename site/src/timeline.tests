import shading { vec2 }
import ./course { Goal }
import ./rules/census { Census }
import ./rules/swarm { Link }
import ./rules/tiles { Tile }
import ./world { row_of }

const first_link = Link { a: 0, b: 1, is_throttled: false }

fn play(edit timeline: Timeline, seconds: Int) {
  timeline.resume()
  for _ in 0..seconds * 30 { timeline.tick() }
}

// The time, all copies, and the copies of the rarest tile.
fn shown(timeline: Timeline) -> (Int, Int, Int) {
  figures = Figures.of(timeline.watch.readout)
  (timeline.second(), figures.copies, figures.rarest)
}

fn results(course: Course?) -> List<Int> {
  found = course else panic("there's no such try")
  Goal.all.filter_map(goal => found.first_to_meet(goal)).map(second => Int(second))
}

fn finished_pair() -> Timeline {
  var timeline = Timeline(row_of(2))
  play(edit timeline, 20)
  timeline
}

test "the pair trades for 19 seconds, and then the clock stops" {
  var timeline = Timeline(row_of(2))
  expect shown(timeline) == (0, 36, 1) and results(timeline.course) == []
  play(edit timeline, 10)
  expect shown(timeline) == (10, 55, 1)
  play(edit timeline, 70)
  expect shown(timeline) == (19, 72, 2) and results(timeline.course) == [19, 19]
  expect timeline.faint is none
}

test "a throttle outlasts starting over, and costs the pair 126 seconds" {
  var timeline = finished_pair()
  timeline.change((edit world) => world.set_throttle(first_link, true))
  timeline.start_over()
  expect shown(timeline) == (0, 36, 1) and timeline.course.changes == []
  play(edit timeline, 200)
  expect timeline.watch.world.swarm.links()[0].is_throttled
  expect timeline.course.moments[10].copies == 38
  expect results(timeline.course) == [145, 145] and results(timeline.faint) == [19, 19]
}

test "removing the source in the past begins a new try, and going back before that undoes it" {
  var timeline = finished_pair()
  timeline.go_to(10)
  timeline.change((edit world) => world.remove_sources())
  extinct = copy timeline.watch.readout.census.extinct
  expect extinct.size == 17 and shown(timeline) == (10, 19, 0)
  expect timeline.watch.world.swarm.peers[1].arriving.size == 1
  expect results(timeline.course) == [] and results(timeline.faint) == [19, 19]

  play(edit timeline, 5)
  expect timeline.second() == 11 and timeline.course.changes == [10]
  timeline.go_to(10)
  expect shown(timeline) == (10, 55, 1) and timeline.watch.readout.verdict == :endangered(17)
  timeline.go_to(11)
  expect timeline.watch.readout.census.extinct == extinct

  timeline.go_to(10)
  play(edit timeline, 20)
  expect results(timeline.course) == [19, 19] and results(timeline.faint) == []
  expect timeline.course.changes == []
}

test "with no source, starting over leaves every tile extinct until a Drop" {
  var timeline = finished_pair()
  timeline.change((edit world) => world.remove_sources())
  expect timeline.watch.readout.verdict == :lives_on
  timeline.start_over()
  play(edit timeline, 5)
  expect shown(timeline) == (0, 0, 0) and timeline.watch.readout.verdict == :extinct(36)
  timeline.change((edit world) => world.drop_picture(1))
  expect shown(timeline) == (0, 36, 1) and timeline.watch.readout.census.extinct == []
}

test "in a row of three, the source is free a second before all are complete" {
  var timeline = Timeline(row_of(3))
  play(edit timeline, 30)
  expect timeline.course.moments[10].copies == 72 and shown(timeline) == (20, 108, 3)
  expect results(timeline.course) == [19, 20]
}

test "a moment that's also the latest state isn't the past, until there's a change after it" {
  var timeline = finished_pair()
  timeline.go_to(19)
  expect not timeline.is_in_the_past()
  timeline.change((edit world) => world.cut(first_link))
  expect timeline.faint is none
  timeline.go_to(19)
  expect timeline.is_in_the_past() and timeline.watch.world.swarm.links() == [first_link]
  timeline.go_to(20)
  expect not timeline.is_in_the_past() and timeline.watch.world.swarm.links() == []
}

test "starting over in the past keeps the links that are on show, and all of the try turns faint" {
  var timeline = finished_pair()
  timeline.change((edit world) => world.cut(first_link))
  timeline.go_to(4)
  timeline.start_over()
  expect timeline.watch.world.swarm.links() == [first_link] and not timeline.is_in_the_past()
  expect timeline.faint?.last_second() == some(19)
}

test "on a full sea that's kept going to 400 s, every second from 100 has the counts that it had" {
  set_time_limit(240s)
  var timeline = Timeline(World(1, 1.4)), counts = List<List<Int>>()
  for second in 0..=400 {
    counts.push(Census.of(timeline.watch.world.swarm.peers).copies)
    if second % 100 == 30 {
      timeline.change((edit world) => {
        newcomer = world.find_or_add_peer(vec2(F32(second), -5))
        world.link(0, newcomer)
        world.set_throttle(Link { ..first_link, b: newcomer }, true)
      })
    }

    if second < 400 { play(edit timeline, 1) }
  }

  expect timeline.course.moments.map(figures => figures.copies) == counts.map(all => all.sum())
  for second in reverse 100..=400 {
    timeline.go_to(second)
    expect timeline.second() == second and timeline.watch.readout.census.copies == counts[second]
  }

  timeline.go_to(0)
  expect timeline.second() == 100
  play(edit timeline, 20)
  expect timeline.earliest() == 100 and timeline.watch.readout.census.copies == counts[120]
}

// ## The star

fn star(edit timeline: Timeline, tile: Tile) {
  timeline.change((edit world) => world.toggle_star(tile))
}

fn copies_of(timeline: Timeline, tile: Tile) -> Int { timeline.watch.readout.census.copies[tile] }

fn ringed(timeline: Timeline) -> List<Int> {
  timeline.watch.world.swarm.star_holders().map(id => Int(id))
}

test "the pair trades its starred tile first, and that one outlives a source that leaves at 1 s" {
  tile: Tile = each(0..36)
  var timeline = Timeline(row_of(2))
  star(edit timeline, tile)
  play(edit timeline, 1)
  expect shown(timeline) == (1, 37, 1) and copies_of(timeline, tile) == 2
  expect ringed(timeline) == [0]
  play(edit timeline, 1)
  expect ringed(timeline) == [0, 1]
  play(edit timeline, 20)
  expect results(timeline.course) == [19, 19]

  timeline.go_to(1)
  timeline.change((edit world) => world.remove_sources())
  expect timeline.watch.readout.verdict == :extinct(35) and copies_of(timeline, tile) == 1
  expect ringed(timeline) == []
  play(edit timeline, 5)
  expect timeline.second() == 2 and ringed(timeline) == [1]
}

test "a star in the past begins a new try, and only the moments after it have the star" {
  var timeline = finished_pair()
  timeline.go_to(10)
  single = copy timeline.watch.readout.census.endangered
  expect single.size == 17
  tile = single[each(0..17)]
  star(edit timeline, tile)
  expect shown(timeline) == (10, 55, 1) and timeline.course.changes == [10]
  expect results(timeline.course) == [] and results(timeline.faint) == [19, 19]

  play(edit timeline, 20)
  for second in [9, 10] {
    timeline.go_to(second)
    expect timeline.watch.world.swarm.star is none and ringed(timeline) == []
  }

  timeline.go_to(11)
  expect timeline.watch.world.swarm.star == some(tile)
  expect shown(timeline) == (11, 57, 1) and copies_of(timeline, tile) == 2
}

test "when the star moves, the upload that's under way carries on, and the new tile comes next" {
  var timeline = Timeline(row_of(2)), counts = List<(Int, Int)>()
  timeline.change((edit world) => world.set_throttle(first_link, true))
  star(edit timeline, 0)
  for _ in 0..each(60, 75, 89) { timeline.tick() }
  star(edit timeline, 35)
  play(edit timeline, 8)
  for second in [4, 5, 8, 9] {
    timeline.go_to(second)
    counts.push((copies_of(timeline, 0), copies_of(timeline, 35)))
  }

  expect counts == [(1, 1), (2, 1), (2, 1), (2, 2)] and timeline.course.changes == [0, 2]
}

test "in a row of three, the starred tile is a copy a second before it earns a ring" {
  tile: Tile = each(0..36)
  var timeline = Timeline(row_of(3))
  star(edit timeline, tile)
  for expected in [(2, 1), (3, 2), (3, 3)] {
    play(edit timeline, 1)
    expect (copies_of(timeline, tile), Int(ringed(timeline).size)) == expected
  }

  play(edit timeline, 30)
  expect results(timeline.course) == [19, 20]
}

test "an extinct tile can be starred, which doesn't start the clock" {
  tile: Tile = each(0..36)
  var timeline = Timeline(row_of(2))
  timeline.change((edit world) => world.remove_sources())
  star(edit timeline, tile)
  play(edit timeline, 3)
  expect timeline.watch.world.swarm.star == some(tile)
  expect shown(timeline) == (0, 0, 0) and ringed(timeline) == []
  timeline.change((edit world) => world.drop_picture(1))
  expect ringed(timeline) == [1]
  star(edit timeline, tile)
  expect timeline.watch.world.swarm.star is none and ringed(timeline) == []
}

test "starting over keeps the star that's on show, which may not be the latest" {
  (second, expected) = each<(Int, Tile?)>((0, none), (1, 7), (3, 8))
  var timeline = Timeline(row_of(2))
  for tile in [7, 8] {
    star(edit timeline, tile)
    play(edit timeline, 2)
  }

  timeline.go_to(second)
  timeline.start_over()
  expect timeline.watch.world.swarm.star == expected and timeline.course.changes == []
  play(edit timeline, 1)
  timeline.go_to(0)
  expect timeline.watch.world.swarm.star == expected
}

// ## A slow model, which keeps only what the viewer did, and replays it from the start

type Few = Int where 0 <= it < 4
type Ticks = Int where 0 <= it <= 100
type Second = Int where -1 <= it <= 12

type Deed =
  | link(Few, Few)
  | cut(Few, Few)
  | throttle(Few, Few, Bool)
  | remove(Few)
  | drop(Few)
  | star(Few)

type Step = play(Ticks) | play_on | go_to(Second) | go_to_end | act(Deed) | start_over

fn carry_out(edit world: World, deed: Deed) {
  match deed {
    :link(a, b) => world.link(a, b)
    :cut(a, b) => world.cut(Link { ..first_link, a, b })
    :throttle(a, b, is_on) => world.set_throttle(Link { ..first_link, a, b }, is_on)
    :remove(id) => world.remove_peer(id)
    :drop(id) => world.drop_picture(id)
    :star(tile) => world.toggle_star(tile)
  }
}

// Each deed has the age at which it was done.
data Story { start: World, deeds: List<(Int, Deed)> = [], age: Int = 0 }

// The world as it reached each second, and its latest state.
fn Story.replay(self) -> (List<World>, World) {
  var world = copy @start, moments = List<World>()
  for age in 0..=@age {
    if age > 0 { world.tick() }
    if age % 30 == 0 { moments.push(world) }
    for (when, deed) in @deeds {
      if when == age { carry_out(edit world, deed) }
    }
  }

  (moments, world)
}

fn Story.expect_course(self, course: Course) {
  counts = @replay().0.map(world => Census.of(world.swarm.peers))
  expect course.moments.map(figures => (figures.copies, some(figures.rarest)))
    == counts.map(census => (census.copies.sum(), census.copies.min()))
  expect course.first_to_meet(:source_free)
    == counts.find_where(census => census.sources > 0 and census.endangered.is_empty())
  expect course.first_to_meet(:all_complete)
    == counts.find_where(census => census.peers > 0 and census.complete == census.peers)
  for second in 0..=@age / 30 + 9 {
    expect course.changes.count(changed => changed == second)
      == min(@deeds.count(((when, _)) => when / 30 == second), 1)
  }
}

// The star as the viewer left it before this age, worked out from the taps alone.
fn Story.star_before(self, age: Int) -> Tile? {
  var starred = @start.swarm.star
  for (when, deed) in @deeds {
    if when < age and deed is :star(tile) {
      starred = if starred == tile { none } else { tile }
    }
  }

  starred
}

data Model { story: Story, left: Story? = none, visited: Int? = none }

fn Model.shown(self) -> World {
  (moments, latest) = @story.replay()
  moments[@visited else return latest]
}

fn Model.star(self) -> Tile? {
  @story.star_before(if @visited is some(second) { second * 30 } else { @story.age + 1 })
}

fn Model.leave_the_future(edit self) {
  age = (@visited.take() else return) * 30
  @left = @story
  @story = Story { ..@story, deeds: @story.deeds.filter(((when, _)) => when < age), age }
}

fn Model.play(edit self, ticks: Int) {
  @leave_the_future()
  var world = @shown()
  for _ in 0..ticks {
    before = copy world.swarm
    world.tick()

    // With nothing to send, carry or ask for, a tick changes no peer.
    if @story.age % 30 == 0 and world.swarm == before { return }
    @story.age += 1
  }
}

fn Model.go_to(edit self, second: Int) {
  age = max(second, 0) * 30
  has_future = age < @story.age or @story.deeds.any(((when, _)) => when >= age)
  @visited = if has_future { age / 30 } else { none }
}

fn Model.act(edit self, deed: Deed) {
  var world = @shown()
  carry_out(edit world, deed)
  if world.swarm == @shown().swarm { return }
  @leave_the_future()
  @story.deeds.push((@story.age, deed))
}

fn take_step(edit timeline: Timeline, edit model: Model, step: Step) {
  match step {
    :play(ticks) => {
      timeline.resume()
      for _ in 0..ticks { timeline.tick() }
      model.play(ticks)
    }
    :play_on => {
      play(edit timeline, 11)
      model.play(330)
    }
    :go_to(second) => {
      timeline.go_to(second)
      model.go_to(second)
    }
    :go_to_end => {
      timeline.go_to(timeline.course.last_second() + 1)
      model.visited = none
    }
    :act(deed) => {
      timeline.change((edit world) => carry_out(edit world, deed))
      model.act(deed)
    }
    :start_over => {
      timeline.start_over()
      var start = model.shown()
      start.start_over()
      expect start.swarm.star == model.star()
      model = Model { story: Story { start }, left: model.story }
    }
  }
}

test "a timeline agrees with replaying what the viewer did" (steps: [Step; 14]) {
  set_time_limit(120s)
  var timeline = Timeline(row_of(4)), model = Model { story: Story { start: row_of(4) } }
  for step in steps {
    take_step(edit timeline, edit model, step)
    (world, expected) = (timeline.watch.world, model.shown())
    expect world.swarm == expected.swarm and world.age == expected.age
    expect world.swarm.star == model.star()
    expect timeline.is_in_the_past() == (model.visited is not none)
    model.story.expect_course(timeline.course)
    expect (timeline.faint is none) == (model.left is none)
    if model.left is some(left) and timeline.faint is some(faint) { left.expect_course(faint) }
  }
}
