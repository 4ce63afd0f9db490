// The fields for an election's title, introduction and dates.
import editing { Draft }
import messages { translate }
import time
import ../../share/details { Introduction, Title }
import ./format_field { FormatField }
import ./layout { Field }

pub view DetailsFields(
  edit title: Draft<Title>,
  edit introduction: Draft<Introduction>,
  edit replies_due: Draft<time.Date?>,
  edit vote_on: Draft<time.Date?>,
) {
  <Field label={translate("Title")} value={edit @title} required autofocus/>
  <div>
    <label>
      {translate("Introduction")}
      <textarea rows="3" value={edit @introduction}></textarea>
    </label>
  </div>
  <div class="columns">
    <FormatField label={translate("Replies due")} type="date" value={edit @replies_due}/>
    <FormatField label={translate("Day of the vote")} type="date" value={edit @vote_on}/>
  </div>
  <small class="muted">
    {translate(
      "The dates are optional, and are only announced. Nothing opens or closes by itself."
    )}
  </small>
}
