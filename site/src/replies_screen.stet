// A candidate's own questionnaire.
import drafts
import editing { Draft }
import icons { Icon }
import messages { translate }
import widgets/toasts
import ../../share/questionnaire { Pitch }
import ../../src/replies
import ./election_layout { ElectionLayout }
import ./meter { Meter }
import ./office_text { YourOffice }
import ./reply_card { ReplyCard }
import ./set_aside { SetAside }
import ./statement_text { number_of }

view RepliesScreen(id: Text) at "/elections/{id}/reply" in ElectionLayout {
  live mine = await Server.replies.mine(id)
  live may_write = @mine.stage == :collecting

  <div class="with-aside">
    <aside class="card stack">
      <YourOffice office={@mine.office}/>
      <Meter done={@mine.questions.count(it => it.reply is not none)} total={@mine.questions.size}/>
      <p class="note">
        <Icon name={icons.lock}/>
        if @may_write {
          {
            translate(
              "Only you can read your replies, and you can change them until the secretary publishes them."
            )
          }
        } else {
          {translate("Your replies have been published, and are final.")}
        }
      </p>
      <p class="note">
        <Icon name={icons.triangle_alert}/>
        {translate(
          "A statement that you skip counts as the greatest possible distance from every member."
        )}
      </p>
    </aside>
    <div class="stack">
      if @may_write {
        <PitchForm id={id} pitch={@mine.pitch}/>
      } else if not @mine.pitch.is_blank() {
        <p class="card prose">{@mine.pitch}</p>
      }
      for question in @mine.questions key question.statement.id {
        number = number_of(question.statement, @mine.statement_ids)
        <ReplyCard id={id} number={number} question={question} may_write={@may_write}/>
      }
      if not @mine.set_aside.is_empty() { <SetAside questions={@mine.set_aside}/> }
    </div>
  </div>
}

view PitchForm(id: Text, pitch: Pitch) {
  var draft = Draft.of(pitch)

  <form
    class="card"
    edits={edit @draft}
    key={id}
    on.submit={
      await Server.replies.write_pitch(id, form)
      toasts.show(translate("Your introduction is saved."), kind: :success)
    }
  >
    <div>
      <label>
        {translate("Introduce yourself (optional)")}
        <textarea rows="2" value={edit @draft}></textarea>
      </label>
    </div>
    <drafts.Autosave name="pitch"/>
    <footer><button>{translate("Save introduction")}</button></footer>
  </form>
}
