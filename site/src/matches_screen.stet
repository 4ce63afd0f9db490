// The candidates, in order of how close they come to the member.
import avatar { Avatar }
import icons { Icon }
import messages { translate }
import ../../share/closeness { Comparison }
import ../../share/office { Office }
import ../../src/match_list { MatchList }
import ../../src/matches
import ../../src/ranking { Match }
import ./election_layout { ElectionLayout }
import ./meter { Closeness, Meter }
import ./office_text { NobodyStanding, OfficeLinks, OfficeTitle }
import ./sides { Sides }

table Say                     | text: Literal? {
  skipped(count: Int)         | `{count, plural, one {Skipped # statement that you answered} other {Skipped # statements that you answered}}`
  against(count: Int)         | `{count, plural, one {Tie-break: against you # time} other {Tie-break: against you # times}}`
  compare(name: Text)         | `Compare all answers with {name}`
  seated(seats: Int)          | `{seats, plural, one {Closest for the seat} other {Among the closest for the # seats}}`
  tie(count: Int, seats: Int) | `Because of a tie, {count} candidates are highlighted for {seats, plural, one {# seat} other {# seats}}.`
}

Say is translated

view MatchesScreen(id: Text) at "/elections/{id}/matches" in ElectionLayout {
  live mine = await Server.matches.mine(id)
  live offices = @mine.lists.filter_map(it => it.office)

  if @offices.is_empty() and @mine.answer_count == 0 {
    <div class="empty">
      <Icon name={icons.compass}/>
      <p>
        {translate("Answer a statement or more, and you'll see here who comes closest to you.")}
      </p>
      <a class="button primary" href="/elections/{id}/answer">{translate("Start answering")}</a>
    </div>
  } else {
    <div class="with-aside">
      <div class="stack lists">
        if not @offices.is_empty() { <OfficeLinks offices={@offices}/> }
        for i, list in @mine.lists key i {
          if list.office is some(office) {
            <OfficeMatches id={id} office={office} list={list}/>
          } else {
            <MatchCards id={id} matches={list.matches} office={none}/>
          }
        }
      </div>
      <aside class="card stack about-matches">
        <Meter done={@mine.answer_count} total={@mine.statement_count}/>
        <a class="button" href="/elections/{id}/answer">
          if @mine.answer_count < @mine.statement_count {
            {translate("Answer the rest")}
          } else {
            {translate("Change your answers")}
          }
        </a>
        <Method has_offices={not @offices.is_empty()}/>
      </aside>
    </div>
  }
}

view OfficeMatches(id: Text, office: Office, list: MatchList) {
  live seats = office.terms.seats
  live highlighted = list.matches.count(it => is_highlighted(it, office))

  <div class="stack office" id="office-{office.id}">
    <h2><OfficeTitle terms={office.terms}/></h2>
    if not list.has_candidates {
      <NobodyStanding/>
    } else if list.matches.is_empty() {
      <div class="empty">
        <p class="invitation">
          {translate(
            "Answer a statement for this office, and you'll see who comes closest to you."
          )}
        </p>
        <a class="button" href="/elections/{id}/answer">{translate("Start answering")}</a>
      </div>
    } else {
      if @highlighted > @seats {
        <p class="note tie"><Icon name={icons.scale}/>{say(:tie(@highlighted, @seats))}</p>
      }
      <MatchCards id={id} matches={list.matches} office={office}/>
    }
  </div>
}

// In an election with no offices, first place is highlighted.
fn is_highlighted(found: Match, office: Office?) -> Bool {
  found.place <= (office?.terms.seats else 1)
}

// Whether someone else in the list is at the same distance, but has another count.
fn is_in_broken_tie(found: Match, matches: [Match]) -> Bool {
  matches.any(
    it => it.score.distance == found.score.distance and it.against_count != found.against_count
  )
}

view MatchCards(id: Text, matches: List<Match>, office: Office?) {
  <ol class="stack matches">
    for found in matches key found.candidate.id {
      <MatchCard
        id={id}
        found={found}
        office={office}
        shows_count={is_in_broken_tie(found, matches)}
      />
    }
  </ol>
}

view MatchCard(id: Text, found: Match, office: Office?, shows_count: Bool) {
  live name = found.candidate.name

  <li class="card stack match" class.closest={is_highlighted(found, office)}>
    <div class="who">
      <span class="ordinal place">"{found.place}"</span>
      <Avatar name={@name}/>
      <div>
        // An office's name is the heading above its cards.
        if office is some(theirs) {
          <h3>{@name}</h3>
          if is_highlighted(found, office) {
            <small class="seated">{say(:seated(theirs.terms.seats))}</small>
          }
        } else {
          <h2>{@name}</h2>
        }
        if shows_count {
          <small class="muted against">{say(:against(found.against_count))}</small>
        }
        if found.skipped_count > 0 {
          <small class="warning skipped">{say(:skipped(found.skipped_count))}</small>
        }
      </div>
      <Closeness score={found.score}/>
    </div>
    if found.biggest_disagreement is some(biggest) {
      if found.answered_disagreement is some(answered) {
        <Disagreement
          label={translate("Your biggest disagreement: a statement that they skipped")}
          name={@name}
          biggest={biggest}
        />
        <Disagreement
          label={translate("Your biggest disagreement among those that they answered")}
          name={@name}
          biggest={answered}
        />
      } else {
        <Disagreement
          label={translate("Your biggest disagreement")}
          name={@name}
          biggest={biggest}
        />
      }
    } else {
      <p class="disagreement">
        if office is none {
          {translate("You gave the same answer to every statement that you answered.")}
        } else {
          {
            translate(
              "You gave the same answer to every statement that you answered for this office."
            )
          }
        }
      </p>
    }
    <a href="/elections/{id}/candidates/{found.candidate.id}">{say(:compare(@name))}</a>
  </li>
}

view Disagreement(label: Str, name: Text, biggest: Comparison) {
  <div class="stack disagreement">
    <div class="statement">
      <small class="eyebrow">{label}</small>
      <p>{biggest.statement.wording.text}</p>
    </div>
    <Sides name={name} comparison={biggest}/>
  </div>
}

view Method(has_offices: Bool) {
  <h3>{translate("How closeness is worked out")}</h3>
  <ul class="method muted">
    <li>
      {translate(
        "Each step between your answer and a candidate's is one point, so opposite ends are 4 points apart."
      )}
    </li>
    <li>{translate("A statement that the candidate skipped is 4 points, wherever you stand.")}</li>
    <li>
      {translate("What matters double to you counts twice, and what you skipped doesn't count.")}
    </li>
    <li>{translate("No points apart is 100%, and as far apart as possible is 0%.")}</li>
    <li>
      {translate(
        "At the same distance, whoever is against you fewer times comes first. If that's equal too, they share a place."
      )}
    </li>
    <li>
      {translate(
        "A candidate is against you when you agree and they disagree, or the reverse, and when they skipped a statement that you strongly agree or strongly disagree with. A neutral answer is never against, and what matters double counts twice here too."
      )}
    </li>
    if has_offices {
      <li>
        {translate("Each office's list counts only the statements that its candidates were asked.")}
      </li>
    }
  </ul>
  <p class="note">
    <Icon name={icons.lock}/>
    {translate("Only you can see this. It's a guide, and not a vote.")}
  </p>
}
