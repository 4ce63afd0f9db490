// The list of elections, where a secretary also starts a new one.
import avatar { Avatar }
import drafts
import editing { Draft }
import icons { Icon }
import messages { translate }
import router
import widgets/dialog
import ../../share/details { Proposal }
import ../../src/account
import ../../src/desk
import ../../src/elections { Overview }
import ./details_fields { DetailsFields }
import ./election_layout { Dates, StageBadge }
import ./form_footer { FormFooter }
import ./layout { Shell }
import ./prompt { Prompt }

table Say                                  | text: Literal? {
  counts(candidates: Int, statements: Int) | `{candidates, plural, one {# candidate} other {# candidates}} · {statements, plural, one {# statement} other {# statements}}`
}

Say is translated

view HomeScreen() at "/" in Shell {
  live profile = await Server.account.profile()
  live overviews = await Server.elections.list()
  var is_creating = false

  <header>
    <hgroup>
      <h1>{translate("Board elections")}</h1>
      <p>{translate("See whose positions come closest to your own.")}</p>
    </hgroup>
    if @profile.is_secretary {
      <button on.click={@is_creating = true}>
        <Icon name={icons.plus}/>
        {translate("New election")}
      </button>
    }
  </header>
  if @overviews.is_empty() {
    <p class="empty">{translate("There are no elections yet.")}</p>
  }
  for overview in @overviews { <ElectionCard overview={overview}/> }
  if @is_creating {
    <NewElection earlier={@overviews.filter(it => it.may_run)} on.close={@is_creating = false}/>
  }
}

view ElectionCard(overview: Overview) {
  <article class="card stack election">
    <div class="row">
      <h2><a href="/elections/{overview.id}">{overview.details.title}</a></h2>
      <StageBadge stage={overview.stage}/>
    </div>
    <div class="row facts">
      <div class="faces" aria-hidden="true">
        for candidate in overview.candidates { <Avatar name={candidate.name}/> }
      </div>
      <span class="muted counts">
        {say(:counts(overview.candidates.size, overview.statement_count))}
      </span>
      <Dates overview={overview}/>
    </div>
    <Prompt overview={overview}/>
  </article>
}

view NewElection(earlier: List<Overview>, on.close) {
  var draft = Draft<Proposal>.blank()

  <dialog.Dialog aria-label={translate("New election")} on.close={on.close()}>
    <h2>{translate("New election")}</h2>
    <form
      edits={edit @draft}
      key={1}
      on.submit={
        id = await Server.desk.create_from_form(form)
        router.push("/elections/{id}/desk")
      }
    >
      <DetailsFields
        title={edit @draft.title}
        introduction={edit @draft.introduction}
        replies_due={edit @draft.replies_due}
        vote_on={edit @draft.vote_on}
      />
      <CopyField chosen={edit @draft.copy_from} earlier={earlier}/>
      <drafts.Autosave name="new election"/>
      <FormFooter label={translate("Create draft")} on.cancel={on.close()}/>
    </form>
  </dialog.Dialog>
}

view CopyField(edit chosen: Draft<Text?>, earlier: List<Overview>) {
  // The chosen election may go while it's chosen. It keeps an option until they choose again.
  live is_gone = @chosen.value() is some(id) and not earlier.any(it => it.id == id)

  if @is_gone or not earlier.is_empty() {
    <label>
      {translate("Copy the statements of")}
      <select value={edit @chosen}>
        <option value="">{translate("No other election")}</option>
        if @is_gone {
          <option value={@chosen.text()}>
            {translate("An election that's no longer available")}
          </option>
        }
        for overview in earlier {
          <option value={overview.id}>{overview.details.title}</option>
        }
      </select>
      if earlier.any(it => not it.offices.is_empty()) {
        <small>{translate("Its offices are copied too, but not its candidates.")}</small>
      }
    </label>
  }
  if @is_gone {
    <p class="warning" role="alert">
      {translate("The election that you chose can't be copied any more. Choose another, or none.")}
    </p>
  }
}
