// The secretary's desk for one election.
import drafts
import editing { Draft }
import icons { Icon }
import messages { translate }
import widgets/dialog
import ../../share/details { Details }
import ../../src/desk
import ../../src/people
import ./candidate_list { CandidateList }
import ./details_fields { DetailsFields }
import ./election_layout { ElectionLayout }
import ./form_footer { FormFooter }
import ./next_step { NextStep }
import ./office_list { OfficeList }
import ./statement_list { StatementList }
import ./statement_text { NumberedStatements }

view DeskScreen(id: Text) at "/elections/{id}/desk" in ElectionLayout {
  live desk = await Server.desk.get(id)
  live everyone = await Server.people.list()
  var is_editing = false

  <NextStep id={id} desk={@desk} has_unsaved_work={() => has_unsaved_work(id)}>
    <button class="ghost" on.click={@is_editing = true}>
      <Icon name={icons.pencil}/>
      {translate("Edit details")}
    </button>
  </NextStep>
  if @desk.stage == :draft {
    <section class="stack">
      <h2>{translate("Offices")}</h2>
      <OfficeList id={id} saved={@desk.offices}/>
    </section>
  }
  <div class="columns" style.--column-width="19rem">
    <section class="wide stack">
      <h2>{translate("Statements")}</h2>
      if @desk.stage == :draft {
        <StatementList id={id} saved={@desk.statements} offices={@desk.offices}/>
      } else {
        <NumberedStatements statements={@desk.statements} offices={@desk.offices}/>
      }
    </section>
    <section class="stack">
      <h2>{translate("Candidates")}</h2>
      <CandidateList id={id} desk={@desk} everyone={@everyone}/>
    </section>
  </div>
  if @is_editing {
    <DetailsEditor id={id} details={@desk.details} on.close={@is_editing = false}/>
  }
}

const details_draft = "details"

// Whether this device holds typing from the screen above that couldn't be saved once the election
// is open. That's any but the details. A draft's `place` is its screen's path, "#" and its name.
fn has_unsaved_work(id: Str) -> Bool {
  drafts.all.any(it => {
    it.path.starts_with("/elections/{id}/desk") and not it.place.ends_with("#{details_draft}")
  })
}

view DetailsEditor(id: Text, details: Details, on.close) {
  var draft = Draft.of(details)

  <dialog.Dialog aria-label={translate("Edit details")} on.close={on.close()}>
    <h2>{translate("Edit details")}</h2>
    <form
      edits={edit @draft}
      key={id}
      on.submit={
        await Server.desk.update(id, form)
        on.close()
      }
    >
      <DetailsFields
        title={edit @draft.title}
        introduction={edit @draft.introduction}
        replies_due={edit @draft.replies_due}
        vote_on={edit @draft.vote_on}
      />
      <drafts.Autosave name={details_draft}/>
      <FormFooter label={translate("Save")} on.cancel={on.close()}/>
    </form>
  </dialog.Dialog>
}
