// The panel beside the stage: the whole picture, and how each of its tiles is doing.
import browser
import icons { Icon }
import extra/data_table/cells { move_for }
import ../frames
import ../readout { Cell, Readout }
import ../rules/tiles { Tile, per_side }
import ../session

pub view Panel() {
  <aside>
    <hgroup>
      <h1>"One Picture for Everyone"</h1>
      <p class="muted">
        "Each peer asks for the tile that's rarest nearby. Will the picture outlive its owner?"
      </p>
    </hgroup>
    if session.readout is some(readout) {
      <Portrait cells={readout.cells}/>
      <div class="stack"><Summary readout={readout}/></div>
    }
  </aside>
}

view Portrait(cells: [Cell]) {
  // The tile that the keyboard is on.
  var cursor: Tile = 0

  fn tap(tile: Tile) {
    @cursor = tile
    session.toggle_star(tile)
  }

  fn press_key(event: KeyEvent) {
    if event.alt or event.ctrl or event.meta { return }
    match event.key {
      "Enter" | " " => if not event.repeat { tap(@cursor) }
      else => @cursor = tile_after(@cursor, event.key) else return
    }

    event.prevent_default()
  }

  <figure>
    <div class="portrait">
      <canvas
        id="portrait"
        role="img"
        aria-label="The whole picture"
        on.mount={frames.hang_portrait(element)}
      ></canvas>
      <ol
        role="listbox"
        tabindex="0"
        aria-label="Starred tile"
        aria-activedescendant="tile-{@cursor}"
        on.keydown={press_key(event)}
      >
        for cell in cells {
          <TileCell cell={cell} is_current={cell.tile == @cursor} on.tap={tap(cell.tile)}/>
        }
      </ol>
    </div>
    <figcaption class="muted">
      <span>"Copies of each tile. "</span>"Tap a tile to star it."
    </figcaption>
  </figure>
}

view TileCell(cell: Cell, is_current: Bool, on.tap) {
  live is_starred = session.star == cell.tile
  place = place_of(cell.tile)

  <li
    id="tile-{cell.tile}"
    role="option"
    aria-selected={@is_starred}
    aria-label="Row {place.line + 1}, column {place.column + 1}"
    aria-describedby="copies-{cell.tile}"
    data-standing={cell.standing.name}
    class.current={is_current}
    on.click={on.tap()}
  >
    if @is_starred { <Icon name={icons.star}/> }
    <span id="copies-{cell.tile}">{cell.copies}</span>
  </li>
}

fn place_of(tile: Tile) -> cells.Cell {
  cells.Cell { line: tile / per_side, column: tile % per_side }
}

// Where a key takes the cursor, if it's one that moves it.
fn tile_after(tile: Tile, key: Str) -> Tile? {
  move = try move_for(key, false, false)
  place = place_of(tile).after(move, place_of(tiles.count - 1), per_side)
  place.line * per_side + place.column
}

view Summary(readout: Readout) {
  <p class="verdict" data-standing={readout.verdict.standing().name}>{readout.sentence()}</p>
  <button
    class="primary"
    disabled={readout.census.sources == 0}
    on.click={session.remove_sources()}
  >
    <Icon name={icons.log_out}/>
    if readout.census.sources > 1 { "Remove the sources" } else { "Remove the source" }
  </button>
  <label>
    <span id="complete">"{readout.census.complete} of {readout.census.peers} peers complete"</span>
    <progress value={readout.census.complete} max={max(readout.census.peers, 1)}></progress>
  </label>
}
