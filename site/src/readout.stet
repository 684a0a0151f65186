// What the panel says about the world.
import ./rules/census { Census }
import ./rules/tiles { Tile }
import ./world { World }

pub type Standing = safe | endangered | extinct
pub data Cell { key tile: Tile, copies: Int, standing: Standing }
pub data Readout { census: Census, cells: List<Cell> }

pub fn Readout.of(world: World) -> Readout {
  counted = Census.of(world.swarm.peers)
  cells = List.filled_by(tiles.count, tile => Cell {
    tile,
    copies: counted.copies[tile],
    standing: standing_of(tile, counted),
  })

  Readout { census: counted, cells }
}

fn standing_of(tile: Tile, counted: Census) -> Standing {
  if counted.extinct.has(tile) { return :extinct }
  if counted.endangered.has(tile) { :endangered } else { :safe }
}

pub fn Readout.verdict(self) -> (Standing, Text) {
  (extinct, endangered) = (@census.extinct.size, @census.endangered.size)
  if extinct > 0 {
    (:extinct, "{extinct.with_noun("tile is", "tiles are")} extinct. No peer or link has a copy.")
  } else if endangered > 0 {
    (:endangered, "{endangered.with_noun("tile", "tiles")} would be lost if the source left now.")
  } else if @census.sources > 0 {
    (:safe, "Every tile has been passed on. The source is free to leave.")
  } else {
    (:safe, "The source has gone, and the picture lives on.")
  }
}
