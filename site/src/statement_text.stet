// A statement's words, under its topic.
import locale
import messages { translate }
import ../../share/office { Office }
import ../../share/questionnaire { Statement, Wording }

table Say               | text: Literal? {
  only_for(names: Text) | `For {names}`
}

Say is translated

// If it's given the election's offices, it also says whom the statement is for.
pub view StatementLine(wording: Wording, offices: List<Office> = []) {
  <div class="statement">
    if not wording.topic.is_blank() { <small class="eyebrow">{wording.topic}</small> }
    <p>{wording.text}</p>
    if not offices.is_empty() {
      <small class="muted audience">{audience(wording, offices)}</small>
    }
  </div>
}

fn audience(wording: Wording, offices: [Office]) -> Text {
  if wording.office_ids.is_empty() { return translate("For all offices") }
  say(:only_for(locale.list(offices.filter(it => wording.is_for(it.id)).map(it => it.terms.name))))
}

pub view NumberedStatements(statements: List<Statement>, offices: List<Office>) {
  <ol class="list">
    for i, statement in statements {
      <li>
        <span class="ordinal">"{i + 1}"</span>
        <StatementLine wording={statement.wording} offices={offices}/>
      </li>
    }
  </ol>
}

// A statement keeps its number among all of the election's, even where only some are shown.
pub fn number_of(statement: Statement, statement_ids: [Text]) -> Int {
  1 + (statement_ids.find(statement.id) else panic("it's one of the election's"))
}
