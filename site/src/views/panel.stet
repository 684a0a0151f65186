// The panel beside the stage: the whole picture, and how each of its tiles is doing.
import browser
import icons { Icon }
import ../readout { Cell, Readout }
import ../session

pub view Panel() {
  <aside>
    <hgroup>
      <h1>"One Picture for Everyone"</h1>
      <p class="muted">
        "Each peer asks for the tile that's rarest nearby. Will the picture outlive its owner?"
      </p>
    </hgroup>
    if session.latest is some(latest) {
      <Portrait cells={latest.cells} caption="Copies of each tile"/>
      <div class="stack"><Summary latest={latest}/></div>
    }
  </aside>
}

view Portrait(cells: [Cell], caption: Str) {
  <figure>
    <div class="portrait">
      <canvas
        id="portrait"
        role="img"
        aria-label="The whole picture"
        on.mount={session.hang_portrait(element)}
      ></canvas>
      <ol aria-label={caption}>
        for cell in cells {
          <li data-standing={cell.standing.name}><span>{cell.copies}</span></li>
        }
      </ol>
    </div>
    <figcaption class="muted">{caption}</figcaption>
  </figure>
}

view Summary(latest: Readout) {
  <p class="verdict" data-standing={latest.verdict.standing().name}>{latest.sentence()}</p>
  <button class="primary" disabled={latest.census.sources == 0} on.click={session.remove_sources()}>
    <Icon name={icons.log_out}/>
    if latest.census.sources > 1 { "Remove the sources" } else { "Remove the source" }
  </button>
  <label>
    <span id="complete">"{latest.census.complete} of {latest.census.peers} peers complete"</span>
    <progress value={latest.census.complete} max={max(latest.census.peers, 1)}></progress>
  </label>
}
