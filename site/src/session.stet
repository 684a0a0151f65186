// The page's state. playback.stet has the time controls, and frames.stet moves and draws it.
import shading { Vec2, vec2 }
import ./camera { Camera }
import ./gesture { Gesture, Input }
import ./hand { Hand, Tool }
import ./readout { Readout }
import ./rules/tiles { Tile }
import ./timeline { Timeline }
import ./world { World }

pub const first_seed = 1

// These are stand-ins until the stage's shape is known, and the first sea is made.
pub var timeline = Timeline(World(first_seed, 1))
pub var camera = Camera(vec2(1, 1), vec2(1, 1))
pub var hand = Hand {}
pub var gesture = Gesture()
var seas_made = 0
pub live has_sea = @seas_made > 0

// The views read these in place of the state, which changes on every frame. In the past, they're of
// the moment on show.
pub live readout: Readout? = if @has_sea { @timeline.watch.readout } else { none }
pub live star = @timeline.watch.world.swarm.star
pub live second = @timeline.second()
pub live course = @timeline.course
pub live faint = @timeline.faint
pub live earliest = @timeline.earliest()
pub live is_in_the_past = @timeline.is_in_the_past()
pub live tool = @hand.tool
pub live cursor = @gesture.cursor
pub live is_cursor_up = @gesture.is_cursor_up

pub fn make_sea() {
  @timeline = Timeline(World(first_seed + @seas_made, @camera.stage.x / @camera.stage.y))
  @camera = Camera(@camera.stage, @timeline.watch.world.size)
  @hand = Hand { tool: @hand.tool }
  @gesture.withdraw()
  @seas_made += 1
}

pub fn resize(stage: Vec2) { @camera.resize(stage) }
pub fn remove_sources() { @timeline.change((edit world) => world.remove_sources()) }
pub fn toggle_star(tile: Tile) { @timeline.change((edit world) => world.toggle_star(tile)) }

// ## The stage

pub fn choose_tool(chosen: Tool) {
  @hand = Hand { tool: chosen }
  @gesture.give_up_link()
}

pub fn handle(input: Input) {
  acts = @gesture.follow(input, edit @camera, @hand, @timeline.watch.world)
  if acts.is_empty() { return }
  @timeline.change((edit world) => {
    for act in acts { @hand.perform(edit world, act) }
  })

  @camera.make_room_for(@timeline.watch.world.places)
}

// ## The timeline

pub fn tick() { @timeline.tick() }
pub fn recount() { @timeline.recount() }
pub fn resume() { @timeline.resume() }

// `jump` puts another moment on show.
pub fn travel(jump: fn(edit Timeline)) {
  jump(edit @timeline)
  @hand.enter(@timeline.watch.world)
  @gesture.drop()
}
