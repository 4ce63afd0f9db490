// The statements on the secretary's desk, while they can still be written and put in order.
import drafts
import editing { Draft }
import icons { Icon }
import messages { translate }
import extra/sortable { Sortable }
import ../../share/office { Office }
import ../../share/questionnaire { Statement, Wording }
import ../../src/statements
import ./desk_row { DeskRow }
import ./form_footer { FormFooter }
import ./layout { Field }
import ./moves { with_moves }
import ./statement_text { StatementLine }

table Say            | text: Literal? {
  reword(text: Text) | `Edit “{text}”`
  remove(text: Text) | `Remove “{text}”`
}

Say is translated

pub view StatementList(id: Text, saved: List<Statement>, offices: List<Office>) {
  live pending = Server.statements.move.pending.map(it => (it.args.statement_id, it.args.before))
  live shown = with_moves(saved, it => it.id, @pending)

  if saved.is_empty() {
    <p class="empty">
      {translate(
        "Write one idea in each statement, so that a candidate can plainly agree or disagree with it."
      )}
    </p>
  } else {
    <Sortable
      items={@shown}
      id={it => it.id}
      name={it => it.wording.text}
      label={translate("Statements")}
      by_handle_only
      on.move={Server.statements.move(id, value.id, value.before)}
    >
      view row(statement) {
        <StatementRow id={id} statement={statement} offices={offices}/>
      }
    </Sortable>
  }
  <NewStatement id={id} offices={offices}/>
}

view StatementRow(id: Text, statement: Statement, offices: List<Office>) {
  live text = statement.wording.text
  var is_editing = false

  <DeskRow
    class="statement-row"
    item={statement}
    name={@text}
    edit_label={say(:reword(@text))}
    remove_label={say(:remove(@text))}
    question={translate("Remove this statement?")}
    is_editing={edit @is_editing}
    on.remove={await Server.statements.remove(id, value)}
  >
    view editor() {
      <StatementEditor
        id={id}
        statement={statement}
        offices={offices}
        on.close={@is_editing = false}
      />
    }
    <StatementLine wording={statement.wording} offices={offices}/>
  </DeskRow>
}

view StatementEditor(id: Text, statement: Statement, offices: List<Office>, on.close) {
  var draft = Draft.of(statement.wording)

  <form
    class="rewording"
    edits={edit @draft}
    key={statement.id}
    on.submit={
      await Server.statements.reword(id, statement.id, form)
      on.close()
    }
  >
    <WordingFields
      label={translate("Statement")}
      wording={edit @draft}
      offices={offices}
      is_focused
    />
    <drafts.Autosave name="rewording {statement.id}"/>
    <FormFooter label={translate("Save")} on.cancel={on.close()}/>
  </form>
}

view NewStatement(id: Text, offices: List<Office>) {
  var draft = Draft<Wording>.blank()

  <form
    class="card"
    edits={edit @draft}
    key={id}
    on.submit={
      await Server.statements.add(id, form)
      form.reset()
    }
  >
    <WordingFields label={translate("New statement")} wording={edit @draft} offices={offices}/>
    <drafts.Autosave name="new statement"/>
    <footer>
      <button><Icon name={icons.plus}/>{translate("Add statement")}</button>
    </footer>
  </form>
}

view WordingFields(
  label: Str,
  edit wording: Draft<Wording>,
  offices: List<Office>,
  is_focused: Bool = false,
) {
  <div>
    <label>
      {label}
      <textarea rows="2" value={edit @wording.text} required autofocus={is_focused}></textarea>
    </label>
  </div>
  <Field label={translate("Topic (optional)")} value={edit @wording.topic}/>
  <AudienceFields chosen={edit @wording.office_ids} offices={offices}/>
}

view AudienceFields(edit chosen: Draft<List<Text>>, offices: List<Office>) {
  // An office may be removed while it's ticked here. It keeps a box, so that it can be unticked.
  live removed = (@chosen.value() else []).filter(id => not offices.any(it => it.id == id))

  if not (offices.is_empty() and @removed.is_empty()) {
    <fieldset class="audiences">
      <legend>{translate("Only for these offices (optional)")}</legend>
      for office in offices {
        <label>
          <input type="checkbox" value={office.id} checked={edit @chosen}/>
          {office.terms.name}
        </label>
      }
      for office_id in @removed {
        <label>
          <input type="checkbox" value={office_id} checked={edit @chosen}/>
          {translate("An office that has been removed")}
        </label>
      }
      <small class="muted">{translate("With none ticked, the statement is for everyone.")}</small>
    </fieldset>
  }
}
