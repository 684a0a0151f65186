test "any window gets hundreds of peers, apart from each other and all connected" (
  seed: u32,
  shape: u8,
) {
  expect_good_layout(seed, F32(shape) / 80)
}

test "peers that are too far out for a usual bridge are still connected" {
  (seed, aspect) = each((210, F32(0.9)), (420, F32(0.93)), (2785, F32(2)))
  expect_good_layout(seed, aspect)
}

test "a crowded sea has more than three hundred peers" {
  var rng = random.new(16)
  expect lay_out(2.5, edit rng).places.size == 316
}

test "peers that are apart are joined where they're closest, and by no more links than they need" {
  places = [vec2(0, 0), vec2(1, 0), vec2(9, 0), vec2(5, 0), vec2(20, 0)]
  var links: List<(PeerId, PeerId)> = [(0, 1), (2, 3)]
  connect(places, edit links)
  expect links == [(0, 1), (2, 3), (1, 3), (2, 4)]
}

fn expect_good_layout(seed: Int, aspect: F32) {
  var rng = random.new(seed)
  layout = lay_out(aspect, edit rng)
  expect 200 <= layout.places.size <= 350
  for id, at in layout.places {
    expect 0 < at.x < layout.size.x and 0 < at.y < layout.size.y
    expect layout.places[..id].all(other => (other - at).max_abs_component() > 0.7)
  }

  expect reachable(layout) == layout.places.size
}

fn reachable(layout: Layout) -> Int {
  var is_reached = List.filled_by(layout.places.size, id => id == 0), is_growing = true
  while replace(edit is_growing, false) {
    for (a, b) in layout.links {
      if is_reached[a] == is_reached[b] { continue }
      (is_reached[a], is_reached[b], is_growing) = (true, true, true)
    }
  }

  is_reached.count(it => it)
}
