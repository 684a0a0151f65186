import random
import ./rules/swarm { Swarm }

fn summary(swarm: Swarm) -> (Standing, Text) {
  readout = Readout.of(swarm.peers)
  (readout.verdict.standing(), readout.sentence())
}

// A source that has sent all but one tile to its only neighbor.
fn nearly_shared() -> Swarm {
  var swarm = Swarm(2), rng = random.new(1)
  swarm.link(0, 1)
  swarm.drop_picture(0)
  while Census.of(swarm.peers).endangered.size > 1 { swarm.tick(edit rng) }
  swarm
}

test "the last tile is endangered, dies with its source, and comes back with a new one" {
  var swarm = nearly_shared()
  expect summary(swarm) == (:endangered, "1 tile would be lost if the source left now.")
  swarm.remove_sources()
  expect summary(swarm) == (:extinct, "1 tile is extinct. No peer or link has a copy.")
  swarm.drop_picture(1)
  expect summary(swarm) == (:endangered, "36 tiles would be lost if the source left now.")
}

test "the picture is safe as soon as its last tile is on a link, unless that's cut" {
  var swarm = nearly_shared(), rng = random.new(1)
  for _ in 0..15 { swarm.tick(edit rng) }
  expect swarm.peers[1].tile_count() == 34
  expect summary(swarm) == (:safe, "Every tile has been passed on. The source is free to leave.")
  swarm.remove_sources()
  expect summary(swarm) == (:safe, "The source has gone, and the picture lives on.")
  swarm.cut(0, 1)
  expect summary(swarm) == (:extinct, "2 tiles are extinct. No peer or link has a copy.")
}

test "with two sources, the warning is about both of them leaving" {
  var swarm = Swarm(2)
  for id in [0, 1] { swarm.drop_picture(id) }
  expect summary(swarm) == (:endangered, "36 tiles would be lost if the sources left now.")
}

test "a verdict speaks of as many sources as there are" {
  (sources, ticks) = (each(0..4), each(0, 100, 900))
  var swarm = Swarm(4), rng = random.new(1)
  for id in 1..4 { swarm.link(0, id) }
  for id in 1..=sources { swarm.drop_picture(id) }
  for _ in 0..ticks { swarm.tick(edit rng) }
  (_, sentence) = summary(swarm)
  expect sentence.contains("sources ") == (sources > 1)
  expect sentence.contains("source ") == (sources == 1)
}

test "with no peers at all, every tile is extinct" {
  expect summary(Swarm(0)) == (:extinct, "36 tiles are extinct. No peer or link has a copy.")
}
