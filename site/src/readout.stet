// What the page says about the swarm: the panel's cells and verdict, and the mosaics' crosses.
import ./rules/census { Census, copies_in, needs_sources, survives }
import ./rules/peer { Peer }
import ./rules/tile_bits { TileBits }
import ./rules/tiles { Tile }

pub type Standing = safe | endangered | extinct
pub data Cell { key tile: Tile, copies: Int, standing: Standing }

// The numbers are of tiles.
pub type Verdict = extinct(Size) | endangered(Size) | passed_on | lives_on

pub data Readout { census: Census, cells: List<Cell>, verdict: Verdict, crosses: TileBits }

pub fn Readout.of(peers: [Peer]) -> Readout {
  claim result.declares_extinction_in(peers) and result.is_count_of(peers)

  counted = Census.of(peers)
  cells = List.filled_by(tiles.count, tile => Cell {
    tile,
    copies: counted.copies[tile],
    standing: standing_of(tile, counted),
  })

  crosses = TileBits.of(tile => counted.extinct.has(tile))
  Readout { verdict: verdict_on(cells, counted.sources), census: counted, cells, crosses }
}

// A tile's cell and its crosses say that it's extinct exactly when no peer or link has a copy, and
// the verdict gives the number of such tiles whenever there are any.
pub spec fn Readout.declares_extinction_in(self, peers: [Peer]) -> Bool {
  lost = @cells.count(cell => cell.standing == :extinct)
  @cells.size == tiles.count
    and every tile: Tile {
      @cells[tile].tile == tile
        and (@cells[tile].standing == :extinct) == not survives(peers, tile)
        and (@cells[tile].copies == 0) == not survives(peers, tile)
        and @crosses.has(tile) == not survives(peers, tile)
    }
    and if @verdict is :extinct(count) { 0 < count == lost } else { lost == 0 }
    and (@verdict.standing() == :extinct) == (lost > 0)
}

// The rest of what the panel shows, which trading makes stale.
pub spec fn Readout.is_count_of(self, peers: [Peer]) -> Bool {
  @cells.size == tiles.count
    and @census.peers == peers.count(member => member.is_present)
    and @census.complete == peers.count(member => every is_held in member.holds { is_held })
    and @census.sources == peers.count(member => member.is_source)
    and every tile: Tile {
      @cells[tile].copies == copies_in(peers, tile)
        and (@cells[tile].standing == :endangered) == needs_sources(peers, tile)
    }
    and match @verdict {
      :extinct(_) => true
      :endangered(count) => 0 < count == @cells.count(cell => cell.standing == :endangered)
      :passed_on => @cells.all(cell => cell.standing == :safe) and @census.sources > 0
      :lives_on => @census.sources == 0
    }
}

fn standing_of(tile: Tile, counted: Census) -> Standing {
  if counted.extinct.has(tile) { return :extinct }
  if counted.endangered.has(tile) { :endangered } else { :safe }
}

fn verdict_on(cells: [Cell], sources: Int) -> Verdict {
  extinct = cells.count(cell => cell.standing == :extinct)
  endangered = cells.count(cell => cell.standing == :endangered)
  if extinct > 0 { return :extinct(extinct) }
  if endangered > 0 { return :endangered(endangered) }
  if sources > 0 { :passed_on } else { :lives_on }
}

pub table Verdict.standing(self) -> Standing {
  :extinct(_)             => :extinct
  :endangered(_)          => :endangered
  :passed_on or :lives_on => :safe
}

pub fn Readout.sentence(self) -> Text {
  (sources, are) = if @census.sources > 1 { ("sources", "are") } else { ("source", "is") }
  match @verdict {
    :extinct(count) =>
      "{count.with_noun("tile is", "tiles are")} extinct. No peer or link has a copy."
    :endangered(count) =>
      "{count.with_noun("tile", "tiles")} would be lost if the {sources} left now."
    :passed_on => "Every tile has been passed on. The {sources} {are} free to leave."
    :lives_on => "The source has gone, and the picture lives on."
  }
}
