// The candidates, in order of how close they come to the member.
import avatar { Avatar }
import icons { Icon }
import messages { translate }
import ../../share/closeness { Comparison }
import ../../src/matches
import ../../src/ranking { Match }
import ./election_layout { ElectionLayout }
import ./meter { Closeness, Meter }
import ./sides { Sides }

table Say             | text: Literal? {
  skipped(count: Int) | `{count, plural, one {Skipped # statement that you answered} other {Skipped # statements that you answered}}`
  compare(name: Text) | `Compare all answers with {name}`
}

Say is translated

view MatchesScreen(id: Text) at "/elections/{id}/matches" in ElectionLayout {
  live mine = await Server.matches.mine(id)

  if @mine.matches.is_empty() {
    <div class="empty">
      <Icon name={icons.compass}/>
      <p>
        {translate("Answer a statement or more, and you'll see here who comes closest to you.")}
      </p>
      <a class="button primary" href="/elections/{id}/answer">{translate("Start answering")}</a>
    </div>
  } else {
    <div class="with-aside">
      <ol class="stack matches">
        for found in @mine.matches key found.candidate.id { <MatchCard id={id} found={found}/> }
      </ol>
      <aside class="card stack">
        <Meter done={@mine.answer_count} total={@mine.statement_count}/>
        <a class="button" href="/elections/{id}/answer">
          if @mine.answer_count < @mine.statement_count {
            {translate("Answer the rest")}
          } else {
            {translate("Change your answers")}
          }
        </a>
        <Method/>
      </aside>
    </div>
  }
}

view MatchCard(id: Text, found: Match) {
  live name = found.candidate.name

  <li class="card stack match" class.closest={found.place == 1}>
    <div class="who">
      <span class="ordinal place">"{found.place}"</span>
      <Avatar name={@name}/>
      <div>
        <h2>{@name}</h2>
        if found.skipped_count > 0 {
          <small class="warning skipped">{say(:skipped(found.skipped_count))}</small>
        }
      </div>
      <Closeness score={found.score}/>
    </div>
    if found.biggest_disagreement is some(biggest) {
      if found.answered_disagreement is some(answered) {
        <Disagreement
          label={translate("Your biggest disagreement: a statement that they skipped")}
          name={@name}
          biggest={biggest}
        />
        <Disagreement
          label={translate("Your biggest disagreement among those that they answered")}
          name={@name}
          biggest={answered}
        />
      } else {
        <Disagreement
          label={translate("Your biggest disagreement")}
          name={@name}
          biggest={biggest}
        />
      }
    } else {
      <p class="disagreement">
        {translate("You gave the same answer to every statement that you answered.")}
      </p>
    }
    <a href="/elections/{id}/candidates/{found.candidate.id}">{say(:compare(@name))}</a>
  </li>
}

view Disagreement(label: Str, name: Text, biggest: Comparison) {
  <div class="stack disagreement">
    <div class="statement">
      <small class="eyebrow">{label}</small>
      <p>{biggest.statement.wording.text}</p>
    </div>
    <Sides name={name} comparison={biggest}/>
  </div>
}

view Method() {
  <h3>{translate("How closeness is worked out")}</h3>
  <ul class="method muted">
    <li>
      {translate(
        "Each step between your answer and a candidate's is one point, so opposite ends are 4 points apart."
      )}
    </li>
    <li>{translate("A statement that the candidate skipped is 4 points, wherever you stand.")}</li>
    <li>
      {translate("What matters double to you counts twice, and what you skipped doesn't count.")}
    </li>
    <li>{translate("No points apart is 100%, and as far apart as possible is 0%.")}</li>
  </ul>
  <p class="note">
    <Icon name={icons.lock}/>
    {translate("Only you can see this. It's a guide, and not a vote.")}
  </p>
}
