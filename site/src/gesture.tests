// views/stage.tests tries gestures on the page. These need no browser.

data Stage { gesture: Gesture, camera: Camera, hand: Hand, world: World }

fn Stage.new(tool: Tool) -> Stage {
  world = World(1, 1.4)
  camera = Camera(vec2(800, 600), world.size)
  Stage { gesture: Gesture(), camera, hand: Hand { tool }, world }
}

fn Stage.follow(edit self, input: Input) -> List<Act> {
  @gesture.follow(input, edit @camera, @hand, @world)
}

fn Stage.pointer_on(self, peer: PeerId, id: Int = 1) -> PointerEvent {
  sight = @camera.sight()
  pixel = ((@world.places[peer] - sight.top_left) / sight.size * @camera.stage).to_f64()
  PointerEvent { x: pixel.x, y: pixel.y, id }
}

test "going to another moment drops a half-drawn link, and the next press begins afresh" {
  var stage = Stage(:link)
  (start, end) = (stage.pointer_on(3), stage.pointer_on(99))
  expect stage.follow(:press(start)) == [] and stage.gesture.anchor == some(3)
  stage.gesture.drop()
  expect stage.gesture.anchor is none
  expect stage.follow(:move(end)) == [] and stage.follow(:lift(end)) == []

  expect stage.follow(:press(start)) == []
  expect stage.follow(:lift(end)) is [:stroke(_, _), :link(some(3), _)]
}

test "two fingers go on moving the camera in another moment, and never use the tool" {
  var stage = Stage(each(Tool.link, Tool.cut, Tool.remove))
  (first, second) = (stage.pointer_on(3), stage.pointer_on(4, id: 2))
  for finger in [first, second] { expect stage.follow(:press(finger)) == [] }
  stage.gesture.drop()
  spread = stage.pointer_on(99, id: 2)
  for input in [Input.move(spread), :lift(spread), :lift(first)] {
    expect stage.follow(input) == []
  }

  expect stage.camera.placement.scale > 1
}

test "by the keyboard, a link from a peer takes two taps, and anything else takes one" {
  var stage = Stage(:link)
  stage.gesture.cursor = vec2(0.02, 0.02)
  expect stage.follow(:tap_cursor) is [:link(none, _)]

  pointer = stage.pointer_on(99)
  stage.gesture.cursor = vec2(F32(pointer.x), F32(pointer.y)) / stage.camera.stage
  expect stage.follow(:tap_cursor) == [] and stage.gesture.anchor == some(99)
  expect stage.follow(:tap_cursor) is [:link(some(99), _)] and stage.gesture.anchor is none
  stage.hand.tool = :remove
  expect stage.follow(:tap_cursor) is [:tap(some(_))]
}
