// Which statements a member has answered, with a button that goes to each.
import icons { Icon }
import messages { translate }
import widgets/dialog
import ../../share/questionnaire { Answer }
import ../../src/answers { Question }
import ./meter { Meter }
import ./positions { position_name }

table Say                                   | text: Literal? {
  go_to(number: Int, position: Text)        | `Statement {number}: {position}`
  go_to_double(number: Int, position: Text) | `Statement {number}: {position}, counts double`
}

Say is translated

// `shown`, and what `on.jump` sends, count the statements from 1.
pub view AnswerProgress(id: Text, questions: List<Question>, shown: Int, on.jump: Int) {
  <Meter done={questions.count(it => it.answer.position is not none)} total={questions.size}/>
  <div class="jumps">
    for i, other in questions key other.statement.id {
      <Jump
        number={i + 1}
        answer={other.answer}
        is_shown={i + 1 == shown}
        on.click={on.jump(i + 1)}
      />
    }
  </div>
  <p class="note">
    <Icon name={icons.lock}/>
    {translate(
      "Only you can see your answers. Any statement that you skip is left out of your matches."
    )}
  </p>
  if questions.any(it => it.answer != Answer {}) {
    <EraseButton id={id} on.erase={on.jump(1)}/>
  }
}

// A statement's number, in the color of its answer.
view Jump(number: Int, answer: Answer, is_shown: Bool, on.click) {
  live said = if answer.position is some(position) {
    position_name(position)
  } else {
    translate("No answer")
  }

  <button
    class="plain jump tone-{answer.position?.name else "none"}"
    class.double={answer.is_double}
    aria-label={
      if answer.is_double { say(:go_to_double(number, @said)) } else { say(:go_to(number, @said)) }
    }
    aria-current={if is_shown { "step" }}
    on.click={on.click()}
  >
    "{number}"
  </button>
}

view EraseButton(id: Text, on.erase) {
  <button
    class="small"
    on.click={
      question = translate("Erase all your answers for this election?")
      if await dialog.confirm(question, accept: translate("Erase"), is_destructive: true) {
        await on.erase()
        await Server.answers.erase(id)
      }
    }
  >
    <Icon name={icons.eraser}/>
    {translate("Erase my answers")}
  </button>
}
