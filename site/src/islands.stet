// Lays out the first peers, on islands that are joined by a few bridges. The bridges are what make
// a cut or a throttle matter.
import random { Rng }
import shading { Vec2, vec2 }
import ./rules/lane { PeerId }

// Neighbors stand about one unit apart, on a sea of this many square units.
const sea_area = 400
const island_width = 6.6
const row_height = 0.9
const strait = 1.3
const longest_street = 1.25
const longest_bridge = 3.2

pub data Layout { size: Vec2, places: List<Vec2>, links: List<(PeerId, PeerId)> }

data Home { at: Vec2, island: Size }

// `aspect` is the sea's width over its height.
pub fn lay_out(aspect: F32, edit rng: Rng) -> Layout {
  claim is_connected(result.places.size, result.links)

  height = (sea_area / aspect.clamp(0.4, 2.5)).sqrt()
  size = vec2(sea_area / height, height)
  centers = island_centers(size, edit rng)
  homes = settle(size, centers, edit rng)
  places = homes.map(home => home.at)
  var links = streets(homes) + bridges(homes)
  connect(places, edit links)
  Layout { size, places, links }
}

fn jitter(edit rng: Rng) -> Vec2 { vec2(F32(rng.float()), F32(rng.float())) - 0.5 }

// Every other row has one more island, so that the straits don't line up.
fn island_centers(size: Vec2, edit rng: Rng) -> List<Vec2> {
  var centers = List<Vec2>()
  rows = (size.y / island_width + 0.8).to_int_clamped(1, 9)
  for row in 0..rows {
    columns = (size.x / island_width).to_int_clamped(1, 9) + row % 2
    for column in 0..columns {
      cell = vec2(F32(column), F32(row)) + 0.5 + jitter(edit rng) * 0.45
      centers.push(cell * size / vec2(F32(columns), F32(rows)))
    }
  }

  centers
}

// Peers stand on a loose honeycomb, wherever that's on an island.
fn settle(size: Vec2, centers: [Vec2], edit rng: Rng) -> List<Home> {
  var homes = List<Home>()
  for row in 0..(size.y / row_height).to_int_clamped(0, 99) {
    for column in 0..(size.x - 0.5).to_int_clamped(0, 99) {
      at = vec2(F32(column) + F32(row % 2) / 2, F32(row) * row_height)
        + 0.6
        + jitter(edit rng) * 0.14
      if island_at(at, centers) is some(island) { homes.push(Home { at, island }) }
    }
  }

  // A peer with no street to it would never get the picture.
  homes.filter(home => homes.count(other => (other.at - home.at).length() < longest_street) > 1)
}

fn island_at(at: Vec2, centers: [Vec2]) -> Size? {
  distances = centers.map(center => (center - at).length())
  [nearest, next, ..] = distances.sorted() else return none
  if next - nearest < strait or nearest > island_width * 0.58 { return none }
  distances.find(nearest)
}

fn streets(homes: [Home]) -> List<(PeerId, PeerId)> { pairs_within(homes, longest_street) }

// Two islands that are close have one bridge, where the strait between them is narrowest.
fn bridges(homes: [Home]) -> List<(PeerId, PeerId)> {
  var shortest = Map<(Size, Size), (PeerId, PeerId)>()
  crossings =
    pairs_within(homes, longest_bridge).filter(((a, b)) => homes[a].island != homes[b].island)
  for (a, b) in crossings.sorted_by(((a, b)) => (homes[a].at - homes[b].at).length()) {
    shores = (min(homes[a].island, homes[b].island), max(homes[a].island, homes[b].island))
    if not shortest.has(shores) { shortest[shores] = (a, b) }
  }

  shortest.values()
}

fn pairs_within(homes: [Home], distance: F32) -> List<(PeerId, PeerId)> {
  var pairs = List<(PeerId, PeerId)>()
  for b, home in homes {
    for a in 0..b {
      if (homes[a].at - home.at).length() < distance { pairs.push((a, b)) }
    }
  }

  pairs
}

// ## Leaving nobody out

// However the peers are split between two sides, some link joins the sides.
pub spec fn is_connected(peer_count: Int, links: [(PeerId, PeerId)]) -> Bool {
  every link in links { link.0 < peer_count and link.1 < peer_count } and every sides: List<Bool> {
    if sides.size == peer_count and never_cross(links, sides) {
      every side in sides { side == sides[0] }
    }
  }
}

spec fn never_cross(links: [(PeerId, PeerId)], sides: [Bool]) -> Bool {
  every link in links {
    link.0 < sides.size and link.1 < sides.size and sides[link.0] == sides[link.1]
  }
}

// No split that leaves the links whole can part two peers of one group.
spec fn holds_together(groups: [Size], links: [(PeerId, PeerId)]) -> Bool {
  every sides: List<Bool> {
    if sides.size == groups.size and never_cross(links, sides) {
      every id, group in groups { group < sides.size and sides[id] == sides[group] }
    }
  }
}

// On a few seas, some peers are too far out for a bridge. They get a longer one.
fn connect(places: [Vec2], edit links: List<(PeerId, PeerId)>) {
  claim is_connected(places.size, links)

  var groups: List<Size> = List.filled_by(places.size, id => id)
  for (a, b) in links { merge(edit groups, a, b) }

  while groups.any(group => group != groups[0]) {
    invariant groups.size == places.size and holds_together(groups, links)

    (a, b) = narrowest_gap(places, groups)
    links.push((a, b))
    merge(edit groups, a, b)
  }
}

fn merge(edit groups: List<Size>, a: PeerId, b: PeerId) {
  (kept, merged) = (groups[a], groups[b])
  groups = groups.map(group => if group == merged { kept } else { group })
}

fn narrowest_gap(places: [Vec2], groups: [Size]) -> (PeerId, PeerId) {
  var gaps = List<(PeerId, PeerId)>()
  for b in 0..places.size {
    for a in 0..b {
      if groups[a] != groups[b] { gaps.push((a, b)) }
    }
  }

  gaps.min_by(((a, b)) => (places[a] - places[b]).length()) else panic("there are two groups")
}
