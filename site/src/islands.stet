// Lays out the first peers, on islands that are joined by a few bridges. The bridges are what make
// a cut or a throttle matter.
import random { Rng }
import shading { Vec2, vec2 }
import ./rules/lane { PeerId }

// Neighbors stand about one unit apart, on a sea of this many square units.
const sea_area = 400
const island_width = 6.6
const row_height = 0.9
const strait = 1.3
const longest_street = 1.25
const longest_bridge = 3.2

pub data Layout { size: Vec2, places: List<Vec2>, links: List<(PeerId, PeerId)> }

data Home { at: Vec2, island: Size }

// `aspect` is the sea's width over its height.
pub fn lay_out(aspect: F32, edit rng: Rng) -> Layout {
  height = (sea_area / aspect.clamp(0.4, 2.5)).sqrt()
  size = vec2(sea_area / height, height)
  centers = island_centers(size, edit rng)
  homes = settle(size, centers, edit rng)
  links = streets(homes) + bridges(homes)
  Layout { size, places: homes.map(home => home.at), links }
}

fn jitter(edit rng: Rng) -> Vec2 { vec2(F32(rng.float()), F32(rng.float())) - 0.5 }

// Every other row has one more island, so that the straits don't line up.
fn island_centers(size: Vec2, edit rng: Rng) -> List<Vec2> {
  var centers = List<Vec2>()
  rows = (size.y / island_width + 0.8).to_int_clamped(1, 9)
  for row in 0..rows {
    columns = (size.x / island_width).to_int_clamped(1, 9) + row % 2
    for column in 0..columns {
      cell = vec2(F32(column), F32(row)) + 0.5 + jitter(edit rng) * 0.45
      centers.push(cell * size / vec2(F32(columns), F32(rows)))
    }
  }

  centers
}

// Peers stand on a loose honeycomb, wherever that's on an island.
fn settle(size: Vec2, centers: [Vec2], edit rng: Rng) -> List<Home> {
  var homes = List<Home>()
  for row in 0..(size.y / row_height).to_int_clamped(0, 99) {
    for column in 0..(size.x - 0.5).to_int_clamped(0, 99) {
      at = vec2(F32(column) + F32(row % 2) / 2, F32(row) * row_height)
        + 0.6
        + jitter(edit rng) * 0.14
      if island_at(at, centers) is some(island) { homes.push(Home { at, island }) }
    }
  }

  // A peer with no street to it would never get the picture.
  homes.filter(home => homes.count(other => (other.at - home.at).length() < longest_street) > 1)
}

fn island_at(at: Vec2, centers: [Vec2]) -> Size? {
  distances = centers.map(center => (center - at).length())
  [nearest, next, ..] = distances.sorted() else return none
  if next - nearest < strait or nearest > island_width * 0.58 { return none }
  distances.find(nearest)
}

fn streets(homes: [Home]) -> List<(PeerId, PeerId)> { pairs_within(homes, longest_street) }

// Two islands that are close have one bridge, where the strait between them is narrowest.
fn bridges(homes: [Home]) -> List<(PeerId, PeerId)> {
  var shortest = Map<(Size, Size), (PeerId, PeerId)>()
  crossings =
    pairs_within(homes, longest_bridge).filter(((a, b)) => homes[a].island != homes[b].island)
  for (a, b) in crossings.sorted_by(((a, b)) => (homes[a].at - homes[b].at).length()) {
    shores = (min(homes[a].island, homes[b].island), max(homes[a].island, homes[b].island))
    if not shortest.has(shores) { shortest[shores] = (a, b) }
  }

  shortest.values()
}

fn pairs_within(homes: [Home], distance: F32) -> List<(PeerId, PeerId)> {
  var pairs = List<(PeerId, PeerId)>()
  for b, home in homes {
    for a in 0..b {
      if (homes[a].at - home.at).length() < distance { pairs.push((a, b)) }
    }
  }

  pairs
}
