test "any window gets hundreds of peers, apart from each other and all connected" (
  seed: u32,
  shape: u8,
) {
  var rng = random.new(seed)
  layout = lay_out(F32(shape) / 80, edit rng)
  expect 200 <= layout.places.size <= 400
  for id, at in layout.places {
    expect 0 < at.x < layout.size.x and 0 < at.y < layout.size.y
    expect layout.places[..id].all(other => (other - at).max_abs_component() > 0.7)
  }

  expect reachable(layout) == layout.places.size
}

fn reachable(layout: Layout) -> Int {
  var is_reached = List.filled_by(layout.places.size, id => id == 0), is_growing = true
  while replace(edit is_growing, false) {
    for (a, b) in layout.links {
      if is_reached[a] == is_reached[b] { continue }
      (is_reached[a], is_reached[b], is_growing) = (true, true, true)
    }
  }

  is_reached.count(it => it)
}
