// A candidate's replies to statements that they're no longer asked.
import messages { translate }
import ../../src/replies { Question }
import ./positions { PositionBadge }
import ./statement_text { StatementLine }

table Say           | text: Literal? {
  count(total: Int) | `{total, plural, one {# reply is} other {# replies are}} set aside`
}

Say is translated

pub view SetAside(questions: List<Question>) {
  <div class="card set-aside">
    <details>
      <summary>{say(:count(questions.size))}</summary>
      <div class="stack">
        <p class="muted">
          {translate(
            "You wrote these for another office. They don't count, and only you can read them, even after publication. They come back if you're asked again."
          )}
        </p>
        for question in questions key question.statement.id {
          reply = question.reply else continue
          <StatementLine wording={question.statement.wording}/>
          <div class="row"><PositionBadge position={reply.position}/></div>
          <p class="prose">{reply.explanation}</p>
        }
      </div>
    </details>
  </div>
}
