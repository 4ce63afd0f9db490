// An election's first screen: what it's about, what to do next, and who is standing.
import avatar { Avatar }
import messages { translate }
import ../../src/elections { ListedCandidate, Overview }
import ./election_layout { ElectionLayout }
import ./office_groups { GroupTitle, OfficeGroups }
import ./prompt { Prompt }

view OverviewScreen(id: Text) at "/elections/{id}" in ElectionLayout {
  live overview = await Server.elections.overview(id)

  if not @overview.details.introduction.is_blank() {
    <p class="prose lead">{@overview.details.introduction}</p>
  }
  <Prompt overview={@overview}/>
  if @overview.offices.is_empty() {
    <h2>{translate("Candidates")}</h2>
    if @overview.candidates.is_empty() {
      <p class="empty">{translate("Nobody is standing yet.")}</p>
    }
    <CandidateCards overview={@overview} shown={@overview.candidates}/>
  } else {
    <Offices overview={@overview}/>
  }
}

view Offices(overview: Overview) {
  <div class="stack offices">
    <OfficeGroups
      offices={overview.offices}
      candidates={overview.candidates}
      office_of={it => it.office_id}
    >
      view heading(office) { <h2><GroupTitle office={office}/></h2> }
      view group(shown) { <CandidateCards overview={overview} shown={shown}/> }
    </OfficeGroups>
  </div>
}

view CandidateCards(overview: Overview, shown: List<ListedCandidate>) {
  <ul class="candidates">
    for candidate in shown {
      <CandidateCard
        id={overview.id}
        candidate={candidate}
        has_replies={overview.stage == :published}
      />
    }
  </ul>
}

view CandidateCard(id: Text, candidate: ListedCandidate, has_replies: Bool) {
  <li class="card">
    <Avatar name={candidate.name}/>
    <h3>
      if has_replies {
        <a href="/elections/{id}/candidates/{candidate.id}">{candidate.name}</a>
      } else {
        {candidate.name}
      }
    </h3>
    if not candidate.pitch.is_blank() { <p class="prose muted">{candidate.pitch}</p> }
  </li>
}
