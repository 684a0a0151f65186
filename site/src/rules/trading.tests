import ./census { Census }
import ./peer { Limit }
import ./swarm { Swarm }

fn run(edit swarm: Swarm, ticks: Int) {
  var rng = random.new(7)
  for _ in 0..ticks { swarm.tick(edit rng) }
}

fn pair() -> Swarm {
  var swarm = Swarm(2)
  swarm.link(0, 1)
  swarm.drop_picture(0)
  swarm
}

test "a tile that's partly sent dies with its source" {
  var swarm = pair()
  run(edit swarm, 14)
  swarm.remove_peer(0)
  expect Census.of(swarm.peers).extinct.size == 36
  run(edit swarm, 60)
  expect swarm.peers[1].tile_count() == 0
}

test "a tile whose only copy is on a link isn't extinct, until that link is cut" {
  var swarm = pair()
  run(edit swarm, 16)
  swarm.remove_peer(0)
  expect swarm.peers[1].tile_count() == 0 and Census.of(swarm.peers).extinct.size == 35

  var severed = copy swarm
  severed.cut(0, 1)
  expect Census.of(severed.peers).extinct.size == 36
  run(edit swarm, 20)
  expect swarm.peers[1].tile_count() == 1
}

test "a cut destroys the parcel on that link, and spares the one on another" {
  var swarm = Swarm(3)
  for source in [0, 2] {
    swarm.link(source, 1)
    swarm.drop_picture(source)
  }

  run(edit swarm, 16)
  expect swarm.peers[1].arriving.map(parcel => parcel.from) == [0, 2]
  swarm.cut(0, 1)
  expect swarm.peers[1].arriving.map(parcel => parcel.from) == [2]
}

test "a copy on a link is counted, even beside one that was dropped on the peer it's bound for" {
  var swarm = pair()
  run(edit swarm, 16)
  tile = swarm.peers[1].arriving[0].tile
  expect Census.of(swarm.peers).copies
    == List.filled_by(36, other => if other == tile { 2 } else { 1 })
  swarm.drop_picture(1)
  expect Census.of(swarm.peers).copies
    == List.filled_by(36, other => if other == tile { 3 } else { 2 })
}

test "a peer asks for the one tile that no other neighbor holds" {
  var swarm = pair(), rng = random.new(1)
  while swarm.peers[1].tile_count() < 35 { swarm.tick(edit rng) }
  newcomer = swarm.add_peer()
  swarm.link(newcomer, 0)
  swarm.link(newcomer, 1)
  expect wishes(swarm.peers, newcomer, 0) == tiles.matching(tile => not swarm.peers[1].holds[tile])
  expect wishes(swarm.peers, newcomer, 1).is_empty()
}

test "luck chooses among all of the rarest tiles" {
  var rng = random.new(1), chosen = Set<Tile>()
  for _ in 0..500 {
    var peers = copy pair().peers
    take_request(edit peers, 0, none, edit rng)
    chosen.add(peers[0].lanes[0].upload?.tile else panic("its neighbor was waiting"))
  }

  expect chosen.size == 36
}

fn holder_of(tile: Tile) -> Peer {
  var member = Peer()
  member.expect_parcel(Parcel { from: 0, tile, ticks_left: 0 })
  member.receive()
  member
}

test "a peer asks for its scarcest tile first, even if a common one is offered sooner or starred" {
  star = each<Tile?>(none, 5)
  var peers: List<Peer> = [holder_of(5), holder_of(5), holder_of(9), Peer()], rng = random.new(1)
  for neighbor in 0..3 {
    peers[neighbor].open_lane(3)
    peers[3].open_lane(neighbor)
  }

  tick(edit peers, star, edit rng)
  expect peers[..3].map(member => member.lanes[0].upload?.tile) == [none, none, some(9)]
  tick(edit peers, star, edit rng)
  expect peers[..3].map(member => member.lanes[0].upload?.tile) == [some(5), none, some(9)]
}

test "a peer asks for the starred tile when it's one of its rarest, and only once" (tile: Tile) {
  var swarm = pair()
  swarm.toggle_star(tile)
  run(edit swarm, 1)
  expect swarm.peers[0].lanes[0].is_sending(tile)
  run(edit swarm, 15)
  expect swarm.peers[1].arriving.map(parcel => parcel.tile) == [tile]
  expect swarm.peers[0].lanes[0].upload is some(next) and next.tile != tile
}

test "a sender that holds both the starred tile and a rarer one is asked for the rarer" {
  var peers: List<Peer> = [Peer(), holder_of(5), Peer()], rng = random.new(1)
  peers[0].become_source()
  for neighbor in 0..2 {
    peers[neighbor].open_lane(2)
    peers[2].open_lane(neighbor)
  }

  tick(edit peers, 5, edit rng)
  expect peers[0].lanes[0].upload is some(upload) and upload.tile != 5
  expect peers[1].lanes[0].upload is none
}

test "sixteen peers that share finish in far less time than the source alone would need" {
  var swarm = Swarm(16)
  for id in 0..16 {
    for bit in [1, 2, 4, 8] { swarm.link(id, id ^ bit) }
  }

  // The source takes 540 ticks to send the picture once, and so 8,100 to send it to everyone.
  swarm.drop_picture(0)
  run(edit swarm, 1200)
  expect Census.of(swarm.peers).complete == 16
}

type Few = Int where 0 <= it < 5

type Meddling =
  | link(Few, Few)
  | cut(Few, Few)
  | throttle(Few, Few, Bool)
  | limit(Few, Limit)
  | remove(Few)
  | join(Few, Few)
  | drop(Few)
  | star(Tile)
  | start_over

fn small_swarm() -> Swarm {
  var swarm = Swarm(5)
  for (a, b) in [(0, 1), (0, 2), (1, 2), (1, 3), (2, 3), (3, 4)] { swarm.link(a, b) }
  swarm.drop_picture(0)
  swarm
}

fn meddle(edit swarm: Swarm, meddling: Meddling) {
  match meddling {
    :link(a, b) => swarm.link(a, b)
    :cut(a, b) => swarm.cut(a, b)
    :throttle(a, b, is_on) => swarm.set_throttle(a, b, is_on)
    :limit(id, limit) => swarm.set_limit(id, limit)
    :remove(id) => swarm.remove_peer(id)
    :join(a, b) => {
      newcomer = swarm.add_peer()
      for id in [a, b] { swarm.link(newcomer, id) }
    }
    :drop(id) => swarm.drop_picture(id)
    :star(tile) => swarm.toggle_star(tile)
    :start_over => swarm.start_over()
  }
}

test "every tick keeps the rules, whatever the viewer does" (meddlings: [Meddling; 8], seed: u8) {
  var swarm = small_swarm(), rng = random.new(seed)
  for meddling in meddlings {
    for _ in 0..25 {
      before = copy swarm.peers
      swarm.tick(edit rng)
      for id in 0..before.size { expect_fair_tick(before, swarm.peers, id) }
    }

    meddle(edit swarm, meddling)
  }
}

// A peer passes over common tiles while it waits for a rare one, and that mustn't be for ever.
test "whatever the viewer has done, each peer ends up with every tile that its neighbors have" (
  meddlings: [Meddling; 8],
) {
  set_time_limit(120s)
  var swarm = small_swarm()
  for meddling in meddlings {
    run(edit swarm, 60)
    meddle(edit swarm, meddling)
  }

  for id in 0..swarm.peers.size { swarm.set_limit(id, max(swarm.peers[id].limit, 1)) }

  // Trading has ended once a whole tick changes nothing.
  var before = List<Peer>()
  while replace(edit before, swarm.peers) != swarm.peers {
    was_at_rest = swarm.is_at_rest()
    run(edit swarm, 1)
    expect was_at_rest == (swarm.peers == before)
  }

  for link in swarm.links() {
    expect swarm.peers[link.a].holds == swarm.peers[link.b].holds
  }
}

fn expect_fair_tick(before: [Peer], after: [Peer], id: PeerId) {
  var blocks = 0
  for lane in after[id].lanes {
    expect after[lane.to].lanes.count(back => back.to == id) == 1
    upload = lane.upload else continue
    expect after[id].holds[upload.tile]
    expect after[lane.to].is_source or not after[lane.to].has_copy(upload.tile)
    earlier = before[id].lanes.first_where(was => was.to == lane.to and was.is_sending(upload.tile))
    blocks += upload.sent - (earlier?.sent() else 0)
  }

  expect blocks <= after[id].limit
}
