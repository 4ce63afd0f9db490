// How many of the statements someone has answered.

import messages

table Say                         | text: Literal? {
  answered(done: Int, total: Int) | `{done} of {total} answered`
}

Say is translated

pub view Meter(done: Int, total: Int) {
  <div class="meter">
    <small>{say(:answered(done, total))}</small>
    <progress aria-hidden="true" value={done} max={max(total, 1)}></progress>
  </div>
}
