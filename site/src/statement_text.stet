// A statement's words, under its topic.
import ../../share/questionnaire { Wording }

pub view StatementLine(wording: Wording) {
  <div class="statement">
    if not wording.topic.is_blank() { <small class="eyebrow">{wording.topic}</small> }
    <p>{wording.text}</p>
  </div>
}
