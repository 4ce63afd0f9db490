// The heading and the links that all of an election's screens share.
import icons { Icon }
import locale
import messages { translate }
import router
import time
import ../../share/details { Stage }
import ../../src/elections { Overview }
import ./layout { Shell }
import ./layout_keys

pub view ElectionLayout(id: Text, children: view()) at "/elections/{id}" in Shell {
  live overview = await Server.elections.overview(id)

  <title>{@overview.details.title}</title>
  <div class="masthead">
    <div class="row">
      <h1>{@overview.details.title}</h1>
      <StageBadge stage={@overview.stage}/>
    </div>
    <Dates overview={@overview}/>
    <nav aria-label={translate("This election")} on.keydown={layout_keys.pass_on(event)}>
      <a href="/elections/{id}" aria-current={current("")}>{translate("Overview")}</a>
      if @overview.stage == :published {
        <a href="/elections/{id}/answer" aria-current={current("answer")}>
          {translate("Your answers")}
        </a>
        <a href="/elections/{id}/matches" aria-current={current("matches")}>
          {translate("Your matches")}
        </a>
      }
      if @overview.stage != :draft {
        <a href="/elections/{id}/statements" aria-current={current("statements")}>
          if @overview.stage == :published {
            {translate("All replies")}
          } else {
            {translate("Statements")}
          }
        </a>
      }
      if @overview.is_candidate {
        <a href="/elections/{id}/reply" aria-current={current("reply")}>
          {translate("Your candidacy")}
        </a>
      }
      if @overview.may_run {
        <a href="/elections/{id}/desk" aria-current={current("desk")}>
          {translate("Secretary's desk")}
        </a>
      }
    </nav>
  </div>
  children()
}

fn current(section: Str) -> Literal? {
  if (router.segments().get(2) else "") == section { "page" } else { none }
}

pub view StageBadge(stage: Stage) {
  match stage {
    :draft => <span class="badge">{translate("Draft")}</span>
    :collecting => <span class="badge warning">{translate("Candidates are replying")}</span>
    :published => <span class="badge success">{translate("Replies published")}</span>
  }
}

pub view Dates(overview: Overview) {
  <div class="row dates muted">
    if overview.stage != :published and overview.details.replies_due is some(day) {
      <span><Icon name={icons.hourglass}/>{translate("Replies due")} <Day day={day}/></span>
    }
    if overview.details.vote_on is some(day) {
      <span><Icon name={icons.calendar}/>{translate("Day of the vote")} <Day day={day}/></span>
    }
  </div>
}

view Day(day: time.Date) { <time datetime="{day}">{locale.date(day)}</time> }
