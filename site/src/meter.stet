// The bars that show how far someone has got, and how close a candidate is.

import messages
import ../../share/closeness { Score }

table Say                           | text: Literal? {
  answered(done: Int, total: Int)   | `{done} of {total} answered`
  apart(distance: Int, out_of: Int) | `{distance} of {out_of} points apart`
}

Say is translated

pub view Meter(done: Int, total: Int) {
  <div class="meter">
    <small>{say(:answered(done, total))}</small>
    <progress aria-hidden="true" value={done} max={max(total, 1)}></progress>
  </div>
}

pub view Closeness(score: Score) {
  <div class="closeness">
    <small>{say(:apart(score.distance, score.out_of))}</small>
    <strong>"{score.percent()}%"</strong>
    <progress aria-hidden="true" value={score.percent()} max="100"></progress>
  </div>
}
