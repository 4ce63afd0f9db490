// Tells someone what there is for them to do in an election, and links to it.
import icons { Icon }
import locale
import messages { translate }
import ../../src/elections { Overview }
import ./office_text { YourOffice }

table Say                         | text: Literal? {
  reply(left: Int)                | `You're a candidate, with {left, plural, one {# statement} other {# statements}} left to answer.`
  begin(total: Int)               | `Answer {total, plural, one {# statement} other {# statements}}, and see which candidates come closest to you.`
  answered(done: Int, total: Int) | `You've answered {done} of {total}.`
}

Say is translated

pub view Prompt(overview: Overview) {
  live id = overview.id
  live total = overview.statement_count

  <div class="prompt">
    if overview.stage == :published and overview.answer_count == 0 {
      <p>{say(:begin(@total))}</p>
      <Go to="/elections/{@id}/answer" label={translate("Start answering")}/>
    } else if overview.stage == :published {
      <p>{say(:answered(overview.answer_count, @total))}</p>
      <Go to="/elections/{@id}/matches" label={translate("See your matches")}/>
    } else if overview.is_candidate {
      <CandidatePrompt overview={overview}/>
    } else if overview.may_run {
      <p>
        if overview.stage == :draft {
          {translate("Write the statements, and choose the candidates.")}
        } else {
          {translate("Follow the candidates' progress, and publish their replies.")}
        }
      </p>
      <Go to="/elections/{@id}/desk" label={translate("Go to the desk")}/>
    } else {
      <p>{translate("You can answer once the secretary has published the candidates' replies.")}</p>
    }
  </div>
}

view CandidatePrompt(overview: Overview) {
  var today = locale.local_date(Clock.now())
  live left = overview.asked_count - overview.reply_count

  if @left == 0 {
    <p>
      <YourOffice office={overview.office}/>
      {translate("You've answered every statement. You can make changes until publication.")}
    </p>
    <Go to="/elections/{overview.id}/reply" label={translate("Review your replies")}/>
  } else {
    <p>
      <YourOffice office={overview.office}/>
      {say(:reply(@left))}
      if (overview.details.replies_due, @today) is (some(due), some(day)) and due < day {
        <strong class="warning">
          {translate("They're overdue, and may be published at any time.")}
        </strong>
      }
    </p>
    <Go to="/elections/{overview.id}/reply" label={translate("Write your replies")}/>
  }
}

view Go(to: Href, label: Str) {
  <a class="button primary" href={to}>{label}<Icon name={icons.arrow_right}/></a>
}
