// The viewer's tools, and what a tap or a stroke of each does to the world.
import shading { Vec2 }
import ./rules/census { loses_no_tile }
import ./rules/lane { PeerId }
import ./rules/peer { Peer }
import ./rules/swarm { Link }
import ./rules/tiles { Tile }
import ./world { World, is_within_horizon }

const peer_reach = 0.55
const link_reach = 0.35

pub table Tool | label: Str | hint: Str {
  look         | "Look"     | "Tap a peer to mark it. Drag to pan, and scroll or pinch to zoom."
  link         | "Link"     | "Drag from one peer to another, or out to sea for a new peer."
  throttle     | "Throttle" | "Swipe across links to slow them. Tap one to slow or free it."
  cut          | "Cut"      | "Tap a link, or swipe across several. Try the bridges."
  drop         | "Drop"     | "Tap a peer to drop the whole picture on it."
  remove       | "Remove"   | "Tap or sweep over peers, and they leave with their tiles."
}

// `marked` is the peer that Look has tapped.
pub data Hand { tool: Tool = :look, marked: PeerId? = none }

// What a gesture asks of the hand, at places on the sea. A stroke is one straight part of a swipe.
// A link that wasn't begun on a peer has no anchor.
pub type Act = stroke(from: Vec2, to: Vec2) | tap(at: Vec2?) | link(anchor: PeerId?, at: Vec2)

pub fn Hand.peer_under(self, world: World, at: Vec2?) -> PeerId? {
  if @tool is :throttle | :cut { none } else { world.peer_near(try at, peer_reach) }
}

pub fn Hand.link_under(self, world: World, at: Vec2?) -> Link? {
  if @tool is :throttle | :cut { world.link_near(try at, link_reach) } else { none }
}

// The peer that a press here would draw a new link from.
pub fn Hand.anchor_at(self, world: World, at: Vec2?) -> PeerId? {
  if @tool == :link { @peer_under(world, at) } else { none }
}

// For when another moment is put on show. A newcomer's id may be past the end of its peers.
pub fn Hand.enter(edit self, world: World) {
  claim @tool == old @tool
  claim @marked
    == if old @marked is some(id)
        and id < world.swarm.peers.size
        and world.swarm.peers[id].is_present {
          some(id)
        } else {
          none
        }

  if @marked is some(id) and world.swarm.peers.get(id)?.is_present != true { @marked = none }
}

// This is the only way that a tool changes the world, so its claims cover every gesture.
pub fn Hand.perform(edit self, edit world: World, act: Act) {
  claim keeps_to_its_job(@tool, old world.swarm.peers, world.swarm.peers)
  claim @tool == :remove or loses_no_tile(old world.swarm.peers, world.swarm.peers)
  claim world.swarm.star == old world.swarm.star

  match act {
    :stroke(from, to) => @stroke(edit world, from, to)
    :tap(at) => @tap(edit world, at)
    :link(anchor, at) => @link(edit world, anchor, at)
  }
}

fn Hand.stroke(self, edit world: World, from: Vec2, to: Vec2) {
  match @tool {
    :throttle => for link in world.links_across(from, to) { world.set_throttle(link, true) }
    :cut => for link in world.links_across(from, to) {
      invariant loses_no_tile(old world.swarm.peers, world.swarm.peers)

      world.cut(link)
    }
    :remove => for id in world.peers_along(from, to, peer_reach) { world.remove_peer(id) }
    :look | :link | :drop => {}
  }
}

fn Hand.tap(edit self, edit world: World, at: Vec2?) {
  (id, link) = (@peer_under(world, at), @link_under(world, at))
  match @tool {
    :look => @marked = id
    :throttle => world.set_throttle(link else return, link?.is_throttled != true)
    :cut => world.cut(link else return)
    :drop => world.drop_picture(id else return)
    :remove => world.remove_peer(id else return)
    :link => {}
  }
}

// Ends a new link on the peer that's there, or else on a newcomer.
fn Hand.link(self, edit world: World, anchor: PeerId?, at: Vec2) {
  if @tool != :link or not is_within_horizon(at) { return }
  end = world.find_or_add_peer(at)
  if anchor is some(start) { world.link(start, end) }
}

// ## What each tool leaves alone, as the claims state it

pub spec fn keeps_to_its_job(tool: Tool, before: [Peer], after: [Peer]) -> Bool {
  if tool == :look { return after == before }

  // Only Link brings a newcomer, and that has no tiles.
  (after.size == before.size or (tool == :link and after.size > before.size))
    and every id in before.size..after.size {
      every tile: Tile { not after[id].has_copy(tile) }
    }
    and every id, was in before {
      spares_tiles(tool, was, after[id]) and spares_links(tool, was, after[id])
    }
}

// Only Drop gives a tile, only Remove takes one that's held, and only Remove and Cut destroy a
// parcel.
pub spec fn spares_tiles(tool: Tool, was: Peer, now: Peer) -> Bool {
  if tool == :remove and not now.is_present { return true }
  now.is_present == was.is_present
    and (now.holds == was.holds or (tool == :drop and now.is_source))
    and if tool == :cut {
      every parcel in now.arriving { was.arriving.has(parcel) }
    } else {
      now.arriving == was.arriving
    }
}

// Only Link makes a link, only Remove and Cut end one, and only Throttle changes one.
pub spec fn spares_links(tool: Tool, was: Peer, now: Peer) -> Bool {
  match tool {
    :look | :drop => now.lanes == was.lanes
    :link => every lane in was.lanes { now.lanes.has(lane) }
    :cut | :remove => every lane in now.lanes { was.lanes.has(lane) }
    :throttle => now.lanes.size == was.lanes.size and every k, lane in was.lanes {
      now.lanes[k].to == lane.to and now.lanes[k].upload == lane.upload
    }
  }
}
