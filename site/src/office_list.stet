// The offices on the secretary's desk, while they can still be set up and put in order.
import drafts
import editing { Draft }
import icons { Icon }
import messages { translate }
import extra/sortable { Sortable }
import widgets/dialog
import ../../share/office { Office, Terms }
import ../../src/offices
import ./desk_row { DeskRow }
import ./form_footer { FormFooter }
import ./layout { Field }
import ./moves { with_moves }
import ./office_text { OfficeTitle }

table Say            | text: Literal? {
  change(name: Text) | `Edit the office “{name}”`
  remove(name: Text) | `Remove the office “{name}”`
}

Say is translated

pub view OfficeList(id: Text, saved: List<Office>) {
  live pending = Server.offices.move.pending.map(it => (it.args.office_id, it.args.before))
  live shown = with_moves(saved, it => it.id, @pending)
  var is_adding = false

  if saved.is_empty() {
    <p class="muted">
      {translate("With no offices, all the candidates are compared in one list.")}
    </p>
  } else {
    <Sortable
      items={@shown}
      id={it => it.id}
      name={it => it.terms.name}
      label={translate("Offices")}
      by_handle_only
      on.move={Server.offices.move(id, value.id, value.before)}
    >
      view row(office) { <OfficeRow id={id} office={office}/> }
    </Sortable>
  }
  <div class="row">
    <button on.click={@is_adding = true}>
      <Icon name={icons.plus}/>
      {translate("Add an office")}
    </button>
  </div>
  if @is_adding { <NewOffice id={id} on.close={@is_adding = false}/> }
}

view OfficeRow(id: Text, office: Office) {
  live name = office.terms.name
  var is_editing = false

  <DeskRow
    class="office-row"
    item={office}
    name={@name}
    edit_label={say(:change(@name))}
    remove_label={say(:remove(@name))}
    question={translate("Remove this office?")}
    is_editing={edit @is_editing}
    on.remove={await Server.offices.remove(id, value)}
  >
    view editor() {
      <OfficeEditor id={id} office={office} on.close={@is_editing = false}/>
    }
    <OfficeTitle terms={office.terms}/>
  </DeskRow>
}

view OfficeEditor(id: Text, office: Office, on.close) {
  var draft = Draft.of(office.terms)

  <form
    class="office-editor"
    edits={edit @draft}
    key={office.id}
    on.submit={
      await Server.offices.update(id, office.id, form)
      on.close()
    }
  >
    <TermsFields terms={edit @draft}/>
    <drafts.Autosave name="office {office.id}"/>
    <FormFooter label={translate("Save")} on.cancel={on.close()}/>
  </form>
}

view NewOffice(id: Text, on.close) {
  var draft = Draft<Terms>.blank()

  <dialog.Dialog aria-label={translate("New office")} on.close={on.close()}>
    <h2>{translate("New office")}</h2>
    <form
      edits={edit @draft}
      key={id}
      on.submit={
        await Server.offices.add(id, form)
        on.close()
      }
    >
      <TermsFields terms={edit @draft}/>
      <drafts.Autosave name="new office"/>
      <FormFooter label={translate("Add office")} on.cancel={on.close()}/>
    </form>
  </dialog.Dialog>
}

view TermsFields(edit terms: Draft<Terms>) {
  <Field label={translate("Name")} value={edit @terms.name} required autofocus/>
  <Field label={translate("Seats")} inputmode="numeric" value={edit @terms.seats} required/>
}
