// A statement's words, under its topic.
import ../../share/questionnaire { Statement, Wording }

pub view StatementLine(wording: Wording) {
  <div class="statement">
    if not wording.topic.is_blank() { <small class="eyebrow">{wording.topic}</small> }
    <p>{wording.text}</p>
  </div>
}

pub view NumberedStatements(statements: List<Statement>) {
  <ol class="list">
    for i, statement in statements {
      <li><span class="ordinal">"{i + 1}"</span><StatementLine wording={statement.wording}/></li>
    }
  </ol>
}
