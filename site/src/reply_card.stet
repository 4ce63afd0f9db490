// One statement on a candidate's questionnaire, with their reply or the form for it.
import calls
import drafts
import editing { Draft }
import icons { Icon }
import messages { translate }
import widgets/dialog
import ../../share/scale { Position }
import ../../src/replies { Question }
import ./form_footer { FormFooter }
import ./positions { Choice, PositionBadge, Scale }
import ./statement_text { StatementLine }

pub view ReplyCard(id: Text, number: Int, question: Question, may_write: Bool) {
  var is_editing = false

  <article class="card stack" id="statement-{number}" tabindex="-1">
    <div class="question">
      <span class="ordinal">"{number}"</span>
      <StatementLine wording={question.statement.wording}/>
    </div>
    if may_write and (@is_editing or question.reply is none) {
      <ReplyForm id={id} question={question} on.close={@is_editing = false}/>
    } else {
      <div class="row">
        <PositionBadge position={question.reply?.position}/>
        if may_write {
          <button class="ghost small end" on.click={@is_editing = true}>
            <Icon name={icons.pencil}/>
            {translate("Change")}
          </button>
          <WithdrawButton id={id} question={question}/>
        }
      </div>
      if question.reply is some(reply) { <p class="prose">{reply.explanation}</p> }
    }
  </article>
}

view ReplyForm(id: Text, question: Question, on.close) {
  var draft = Draft.of(question.reply)

  <form
    edits={edit @draft}
    key={question.statement.id}
    on.submit={
      await Server.replies.write(id, question.statement.id, form)
      on.close()
    }
  >
    <Scale>
      for position in Position.all key position {
        <Choice position={position}>
          <input
            type="radio"
            name="position"
            value={position}
            checked={edit @draft.position}
            required
          />
        </Choice>
      }
    </Scale>
    <div>
      <label>
        {translate("Why?")}
        <textarea rows="3" value={edit @draft.explanation} required></textarea>
      </label>
    </div>
    <drafts.Autosave name="reply {question.statement.id}"/>
    <FormFooter
      label={translate("Save reply")}
      may_cancel={question.reply is not none}
      on.cancel={on.close()}
    />
  </form>
}

view WithdrawButton(id: Text, question: Question) {
  live decision = calls.deciding_on(question)

  <button
    class="ghost small"
    on.click={
      is_sure = await dialog.confirm(
        translate("Withdraw this reply?"),
        detail: translate(
          "A statement that you skip counts as the greatest possible distance from every member."
        ),
        accept: translate("Withdraw reply"),
        is_destructive: true,
      )
      if is_sure { await Server.replies.withdraw(id, @decision.seen) }
    }
  >
    <Icon name={icons.undo_2}/>
    {translate("Withdraw")}
  </button>
}
