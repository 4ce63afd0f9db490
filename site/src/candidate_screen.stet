// One candidate's replies, each beside the member's own answer.
import avatar { Avatar }
import messages { translate }
import ../../share/closeness { Comparison }
import ../../share/scale { Position }
import ../../src/matches { Platform }
import ./election_layout { ElectionLayout }
import ./meter { Closeness }
import ./sides { Sides }
import ./statement_text { StatementLine, number_of }

table Say            | text: Literal? {
  apart(points: Int) | `{points, plural, =0 {Same answer} one {# point apart} other {# points apart}}`
}

Say is translated

data Numbered { key number: Int, comparison: Comparison }

view CandidateScreen(
  id: Text,
  candidate_id: Text,
  edit farthest_first: Bool = false,
) at "/elections/{id}/candidates/{candidate_id}" in ElectionLayout {
  live platform = await Server.matches.with_candidate(id, candidate_id)
  live name = @platform.candidate.name
  live score = closeness.score(@platform.comparisons)
  live has_answered = @score.out_of > 0

  <title>{@name}</title>
  <div class="row candidate">
    <Avatar name={@name}/>
    <h2>
      {@name}
      if @platform.office is some(office) {
        " "<small class="muted standing-for">{office.terms.name}</small>
      }
    </h2>
    if @has_answered {
      <Closeness score={@score}/>
    } else {
      <a class="button primary" href="/elections/{id}/answer">{translate("Start answering")}</a>
    }
  </div>
  if not @platform.pitch.is_blank() { <p class="prose lead">{@platform.pitch}</p> }
  if @has_answered {
    <div class="row">
      <div class="segmented" role="group" aria-label={translate("Order")}>
        <button aria-pressed={not @farthest_first} on.click={@farthest_first = false}>
          {translate("In order")}
        </button>
        <button aria-pressed={@farthest_first} on.click={@farthest_first = true}>
          {translate("Farthest first")}
        </button>
      </div>
    </div>
  }
  <div class="stack">
    for row in arranged(@platform, @farthest_first) {
      <ComparisonCard name={@name} row={row} shows_points={@has_answered}/>
    }
  </div>
}

fn arranged(platform: Platform, farthest_first: Bool) -> List<Numbered> {
  var rows = platform.comparisons.map(comparison => Numbered {
    number: number_of(comparison.statement, platform.statement_ids),
    comparison,
  })

  if farthest_first { rows.sort_by(row => -row.comparison.distance()) }
  rows
}

view ComparisonCard(name: Text, row: Numbered, shows_points: Bool) {
  live comparison = row.comparison

  <article class="card comparison" id="statement-{row.number}">
    <div class="stack">
      <div class="question">
        <span class="ordinal">"{row.number}"</span>
        <StatementLine wording={@comparison.statement.wording}/>
      </div>
      <Sides name={name} comparison={@comparison}/>
    </div>
    <div class="gap">
      <Track name={name} mine={@comparison.answer.position} theirs={@comparison.reply?.position}/>
      if shows_points {
        <strong class="points">
          if @comparison.answer.position is none {
            {translate("Not counted")}
          } else {
            {say(:apart(@comparison.distance()))}
          }
        </strong>
      }
    </div>
  </article>
}

// The scale as a line, with the member above it and the candidate below. `Sides` says the same in
// words.
view Track(name: Text, mine: Position?, theirs: Position?) {
  <div class="track" aria-hidden="true">
    for position in Position.all key position {
      <div class="stop tone-{position.name}" class.taken={mine == position or theirs == position}>
        if mine == position { <span class="you">{translate("You")}</span> }
        if theirs == position { <Avatar name={name}/> }
      </div>
    }
  </div>
}
