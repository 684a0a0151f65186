// The strip under the tools: the time, the chart of this try and the last, and their results.
import ../course { Course, Goal }
import ../playback
import ../scales { Scales }
import ../session

pub view Chart() {
  <section class="timeline" class.past={session.is_in_the_past} aria-label="Timeline">
    if session.readout is not none {
      <p class="figures">
        <span id="clock">"{session.second} s"</span>
        <span class="copies">{playback.figures.copies.with_noun("copy", "copies")}</span>
        <span class="rarest">"rarest: {playback.figures.rarest}"</span>
        if not session.course.changes.is_empty() { <small>"your changes"</small> }
      </p>
      <Results course={session.course} faint={session.faint}/>
      <Plot course={session.course} faint={session.faint}/>
    }
  </section>
}

fn press_key(event: KeyEvent) {
  if event.alt or event.ctrl or event.meta { return }
  match event.key {
    "ArrowLeft" | "ArrowDown" => playback.go_to(session.second - 1)
    "ArrowRight" | "ArrowUp" => playback.go_to(session.second + 1)
    "Home" => playback.go_to(session.earliest)
    "End" => playback.go_to(session.course.last_second() + 1)
    else => return
  }

  event.prevent_default()
}

view Plot(course: Course, faint: Course?) {
  live scales = Scales.fit(course, faint, playback.figures)
  var dragging_pointer: Int? = none

  fn follow(event: PointerEvent) {
    if @dragging_pointer != event.id { return }
    playback.go_to(@scales.second_at(event.x / event.width * 100))
  }

  fn press(event: PointerEvent) {
    if event.button != 0 { return }
    @dragging_pointer = event.id
    follow(event)
  }

  fn lift(event: PointerEvent) {
    if @dragging_pointer == event.id { @dragging_pointer = none }
  }

  <div
    id="chart"
    role="slider"
    tabindex="0"
    aria-label="Moment on show"
    aria-valuemin={session.earliest}
    aria-valuemax={course.last_second()}
    aria-valuenow={session.second}
    aria-valuetext="{session.second} s{if session.is_in_the_past { ", in the past" } else { "" }}"
    on.pointerdown={press(event)}
    on.pointermove={follow(event)}
    on.pointerup={lift(event)}
    on.pointercancel={lift(event)}
    on.contextmenu={event.prevent_default()}
    on.keydown={press_key(event)}
  >
    <Axes scales={@scales}/>
    if session.earliest > 0 {
      edge = @scales.across(session.earliest)
      <div class="out-of-reach" style.width="{edge}%"></div>
      <p style.left="min({edge}%, 100% - 12.5em)">"Out of reach before {session.earliest} s"</p>
    }
    if session.is_in_the_past {
      <div class="future" style.left="{@scales.across(session.second)}%"></div>
    }
    <svg viewBox="0 0 100 100" preserveAspectRatio="none" aria-hidden="true">
      for level in 1..=@scales.levels {
        y = 100 - F64(level) * 100 / F64(@scales.levels)
        <line x1="0" x2="100" y1={y} y2={y}/>
      }
      if faint is some(left) {
        <g class="last-try"><Lines course={left} scales={@scales}/></g>
      }
      <g class="this-try"><Lines course={course} scales={@scales}/></g>
    </svg>
    for second in course.changes {
      <div class="change" style.left="{@scales.across(second)}%"></div>
    }
    <div class="playhead" style.left="{@scales.across(session.second)}%">
      <div class="copies" style.bottom="{@scales.up(playback.figures.copies)}%"></div>
      <div class="rarest" style.bottom="{@scales.up(playback.figures.rarest)}%"></div>
    </div>
  </div>
}

view Axes(scales: Scales) {
  for copies in scales.labeled_copies() {
    <span class="copies-label" style.bottom="{scales.up(copies)}%">{copies.with_commas()}</span>
  }
  for second in scales.labeled_seconds() {
    <span class="second-label" style.left="{scales.across(second)}%">"{second} s"</span>
  }
}

view Lines(course: Course, scales: Scales) {
  <Line name="copies" counts={course.moments.map(figures => figures.copies)} scales={scales}/>
  <Line name="rarest" counts={course.moments.map(figures => figures.rarest)} scales={scales}/>
}

// The polygon is the wash of color between the line and the floor.
view Line(name: Literal, counts: [Int], scales: Scales) {
  points = scales.points(counts)

  <polygon class={name} points="0,100 {points} {scales.across(counts.size - 1)},100"/>
  <polyline class={name} points={points}/>
}

view Results(course: Course, faint: Course?) {
  <ul class="results">
    for goal in Goal.all {
      <li>
        <span class="result" class.met={course.first_to_meet(goal) is not none}>
          {course.sentence(goal)}
        </span>
        if faint is some(left) {
          <span class="last-result">
            if left.first_to_meet(goal) is some(second) {
              "last try: {second} s"
            } else {
              "last try: not yet"
            }
          </span>
        }
      </li>
    }
  </ul>
}
