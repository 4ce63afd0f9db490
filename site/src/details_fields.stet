// The fields for an election's title, introduction and dates.
import editing { Draft }
import messages { translate }
import ../../share/details { Details }
import ./layout { Field }

pub view DetailsFields(edit details: Draft<Details>) {
  <Field label={translate("Title")} value={edit @details.title} required autofocus/>
  <div>
    <label>
      {translate("Introduction")}
      <textarea rows="3" value={edit @details.introduction}></textarea>
    </label>
  </div>
  <div class="columns">
    <Field label={translate("Replies due")} type="date" value={edit @details.replies_due}/>
    <Field label={translate("Day of the vote")} type="date" value={edit @details.vote_on}/>
  </div>
  <small class="muted">
    {translate(
      "The dates are optional, and are only announced. Nothing opens or closes by itself."
    )}
  </small>
}
