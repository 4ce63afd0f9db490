// Every statement, and once the replies are published, where each candidate stands on it.
import icons { Icon }
import locale
import messages { translate }
import ../../share/office { Office }
import ../../share/scale { Position }
import ../../src/elections
import ../../src/matches { Debate }
import ./election_layout { ElectionLayout }
import ./positions { PositionBadge, position_name }
import ./statement_text { NumberedStatements, StatementLine }

table Say             | text: Literal? {
  silent(names: Text) | `No answer from {names}`
}

Say is translated

view StatementsScreen(id: Text) at "/elections/{id}/statements" in ElectionLayout {
  live overview = await Server.elections.overview(id)
  live debates = await Server.matches.by_statement(id)

  if @overview.stage == :published {
    <div class="stack">
      for i, debate in @debates key debate.statement.id {
        <DebateCard id={id} number={i + 1} debate={debate} offices={@overview.offices}/>
      }
    </div>
  } else {
    <p class="note">
      <Icon name={icons.lock}/>
      {translate("The candidates' replies will be here once the secretary publishes them.")}
    </p>
    <NumberedStatements statements={@debates.map(it => it.statement)} offices={@overview.offices}/>
  }
}

view DebateCard(id: Text, number: Int, debate: Debate, offices: List<Office>) {
  live silent = debate.stances.filter(it => it.reply is none).map(it => it.candidate.name)

  <article class="card stack" id="statement-{number}">
    <div class="question">
      <span class="ordinal">"{number}"</span>
      <StatementLine wording={debate.statement.wording} offices={offices}/>
    </div>
    <div class="camps">
      for position in Position.all key position {
        <Camp id={id} debate={debate} position={position}/>
      }
    </div>
    if not @silent.is_empty() {
      <p class="muted silent">{say(:silent(locale.list(@silent)))}</p>
    }
    if @silent.size < debate.stances.size { <Explanations debate={debate}/> }
  </article>
}

// Those who took one position.
view Camp(id: Text, debate: Debate, position: Position) {
  <div class="camp tone-{position.name}">
    <strong>{position_name(position)}</strong>
    <ul>
      if debate.answer.position == position { <li class="you">{translate("You")}</li> }
      for stance in debate.stances if stance.reply?.position == position key stance.candidate.id {
        <li>
          <a href="/elections/{id}/candidates/{stance.candidate.id}">{stance.candidate.name}</a>
        </li>
      }
    </ul>
  </div>
}

view Explanations(debate: Debate) {
  <details>
    <summary>{translate("Read their explanations")}</summary>
    <div class="explanations">
      for stance in debate.stances key stance.candidate.id {
        reply = stance.reply else continue
        <div class="stack">
          <div class="row">
            <strong>{stance.candidate.name}</strong>
            <PositionBadge position={reply.position}/>
          </div>
          <blockquote class="prose">{reply.explanation}</blockquote>
        </div>
      }
    </div>
  </details>
}
