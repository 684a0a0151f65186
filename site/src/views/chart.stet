// The strip under the tools: the time, the chart of this try and the last, and their results.
import ../course { Course, Goal }
import ../session

pub view Chart() {
  <section class="timeline" aria-label="Timeline">
    if session.latest is not none {
      <p class="figures">
        <span id="clock">"{session.second} s"</span>
        <span id="copies">{session.figures.copies.with_noun("copy", "copies")}</span>
        <span id="rarest">"{session.figures.rarest} of the rarest"</span>
      </p>
      <Results course={session.course} faint={session.faint}/>
    }
  </section>
}

view Results(course: Course, faint: Course?) {
  <ul class="results">
    for goal in Goal.all {
      <li>
        <span class="result" class.met={course.first_to_meet(goal) is not none}>
          {course.sentence(goal)}
        </span>
        if faint is some(left) {
          <span class="last-result">
            if left.first_to_meet(goal) is some(second) {
              "last try: {second} s"
            } else {
              "last try: not yet"
            }
          </span>
        }
      </li>
    }
  </ul>
}
