// How one try has gone: the figures of each of its moments, and its two results.
import ./readout { Readout }
import ./rules/census { copies_in, needs_sources, survives }
import ./rules/peer { Peer }
import ./rules/tiles { Tile }

// `rarest` is the number of copies of the rarest tile.
pub data Figures { copies: Int, rarest: Int, is_source_free: Bool, is_all_complete: Bool }

pub fn Figures.of(readout: Readout) -> Figures {
  claim every peers: List<Peer> {
    if readout.is_count_of(peers) and readout.declares_extinction_in(peers) {
      result.are_true_of(peers)
    }
  }

  counts = readout.cells.map(cell => cell.copies)
  Figures {
    copies: counts.sum(),
    rarest: counts.min() else panic("a picture has tiles"),
    is_source_free: readout.verdict == :passed_on,
    is_all_complete: 0 < readout.census.peers == readout.census.complete,
  }
}

pub spec fn Figures.are_true_of(self, peers: [Peer]) -> Bool {
  has_source = any member in peers { member.is_source }
  is_passed_on = every tile: Tile { survives(peers, tile) and not needs_sources(peers, tile) }
  has_peers = any member in peers { member.is_present }
  is_complete = every member in peers {
    every is_held in member.holds { is_held or not member.is_present }
  }

  @copies == range_list(0, tiles.count).sum(tile => copies_in(peers, tile))
    and every tile: Tile { @rarest <= copies_in(peers, tile) }
    and any tile: Tile { @rarest == copies_in(peers, tile) }
    and @is_source_free == (has_source and is_passed_on)
    and @is_all_complete == (has_peers and is_complete)
}

// `moments` has one for each second from 0, and `changes` has the seconds in which the viewer
// changed something.
pub data Course { moments: List<Figures>, changes: List<Int> = [] }

pub fn Course.last_second(self) -> Int { @moments.size - 1 }

// ## The results

pub table Goal | label: Str {
  source_free  | "Source free"
  all_complete | "All complete"
}

pub fn Figures.meet(self, goal: Goal) -> Bool {
  claim result == if goal == :source_free { @is_source_free } else { @is_all_complete }

  match goal {
    :source_free => @is_source_free
    :all_complete => @is_all_complete
  }
}

// A result isn't stored, so it can't outlast the moment that earned it.
pub fn Course.first_to_meet(self, goal: Goal) -> Size? {
  claim if result is some(second) { second < @moments.size and @moments[second].meet(goal) }
  claim every earlier in 0..(result else @moments.size) { not @moments[earlier].meet(goal) }

  @moments.find_where(figures => figures.meet(goal))
}

pub fn Course.sentence(self, goal: Goal) -> Text {
  second = @first_to_meet(goal) else return "{goal.label}: not yet"
  "{goal.label} at {second} s"
}
