import random
import ./rules/swarm { Swarm }

fn figures_of(swarm: Swarm) -> (Int, Int, Bool, Bool) {
  figures = Figures.of(Readout.of(swarm.peers))
  (figures.copies, figures.rarest, figures.is_source_free, figures.is_all_complete)
}

test "the source is free once the last tile is on a link, and all are complete once it lands" {
  var swarm = Swarm.linked(2, [(0, 1)]), rng = random.new(1)
  swarm.drop_picture(0)
  for _ in 0..540 { swarm.tick(edit rng) }
  expect figures_of(swarm) == (71, 1, false, false)
  swarm.tick(edit rng)
  expect figures_of(swarm) == (72, 2, true, false)
  for _ in 0..20 { swarm.tick(edit rng) }
  expect figures_of(swarm) == (72, 2, true, true)

  // A source that has gone isn't free, and doesn't count among the peers.
  swarm.remove_sources()
  expect figures_of(swarm) == (36, 1, false, true)
  swarm.remove_peer(1)
  expect figures_of(swarm) == (0, 0, false, false)
}

test "a second source doesn't free the first" {
  var swarm = Swarm(2)
  for id in [0, 1] { swarm.drop_picture(id) }
  expect figures_of(swarm) == (72, 2, false, true)
}

test "a result is the first moment that met its goal, even if a later one doesn't" {
  moments = [false, false, true, true, false].map(is_source_free => Figures {
    copies: 72,
    rarest: 1,
    is_source_free,
    is_all_complete: false,
  })

  expect Goal.all.map(goal => Course { moments }.sentence(goal))
    == ["Source free at 2 s", "All complete: not yet"]
}
