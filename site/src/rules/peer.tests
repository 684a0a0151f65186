fn seeder(lanes: List<Lane>) -> Peer { Peer { holds: [true; tiles.count], lanes } }

test "a throttled upload leaves the rest of the limit for another" {
  var peer = seeder([Lane { to: 1, is_throttled: true }, Lane { to: 2 }])
  peer.start_upload(0, 5)
  expect peer.has_room()
  peer.start_upload(0, 6)
  expect not peer.has_room()
  peer.send_blocks()
  expect peer.lanes.map(lane => lane.sent()) == [1, 7]
}

test "a tile isn't handed over until its last block is sent" {
  var peer = seeder([Lane { to: 1 }])
  peer.start_upload(0, 5)
  for _ in 0..15 {
    expect peer.finish_upload(0) is none
    peer.send_blocks()
  }

  expect peer.finish_upload(0) == some(5)
  expect peer.lanes[0].upload is none
}

test "the best giver gets three turns in four, and the others share the fourth" {
  var peer = seeder([Lane { to: 1, gifts: 1 }, Lane { to: 2, gifts: 3 }, Lane { to: 3 }])
  var served = List<Int>()
  for _ in 0..8 {
    k = peer.favorite([0, 1, 2]) else panic("three are waiting")
    served.push(peer.lanes[k].to)
    peer.start_upload(k, 0)
  }

  expect served == [2, 2, 2, 1, 2, 2, 2, 3]
}

test "a parcel is held, and its sender is credited, only when it has crossed" {
  var peer = Peer {
    lanes: [Lane { to: 1 }, Lane { to: 2 }],
    arriving: [Parcel { from: 2, tile: 9, ticks_left: 1 }],
  }

  peer.receive()
  expect peer.has_copy(9) and not peer.holds[9]
  peer.receive()
  expect peer.holds[9] and peer.tile_count() == 1 and peer.arriving.is_empty()
  expect peer.lanes.map(lane => lane.gifts) == [0, 1]
}

test "a new upload doesn't hold up an older one that's throttled or nearly done" {
  var peer = seeder([
    Lane { to: 1 },
    Lane { to: 2, upload: Upload { tile: 1 }, is_throttled: true },
    Lane { to: 3, upload: Upload { tile: 2, sent: 117 } },
  ])
  peer.start_upload(0, 0)
  peer.send_blocks()
  expect peer.lanes.map(lane => (Int(lane.to), lane.sent())) == [(2, 1), (3, 120), (1, 4)]
}
