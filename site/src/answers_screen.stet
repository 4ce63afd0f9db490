// Where a member answers the statements, one at a time. Each choice is saved as it's made.
import icons { Icon }
import messages { translate }
import widgets/shortcuts { Command }
import ../../share/scale { Position }
import ../../src/answers { Question }
import ../../src/elections
import ./answer_progress { AnswerProgress }
import ./election_layout { ElectionLayout }
import ./layout_keys { LayoutKeys }
import ./positions { Choice, Scale, position_name }
import ./statement_text { StatementLine }

table Say                          | text: Literal? {
  counter(number: Int, total: Int) | `Statement {number} of {total}`
}

Say is translated

type Shortcut = choose(Position) | double | next | previous

view AnswersScreen(
  id: Text,
  edit number: Int? = none,
) at "/elections/{id}/answer" in ElectionLayout {
  live overview = await Server.elections.overview(id)
  live saved = await Server.answers.mine(id)
  live questions = @saved.map(question => with_unsaved(question))
  var resume_at = @saved.find_where(it => it.answer.position is none) else 0
  var listener = shortcuts.Listener()

  // An election isn't opened without a statement, so there's always one to show.
  live shown = (@number else @resume_at + 1).clamp(1, @questions.size)
  live question = @questions[@shown - 1]

  fn run(shortcut: Shortcut) {
    statement_id = @question.statement.id
    match shortcut {
      :choose(position) => Server.answers.set_position(statement_id, id, position)
      :double => Server.answers.set_double(statement_id, id, not @question.answer.is_double)
      :next => @number = min(@shown + 1, @questions.size)
      :previous => @number = max(@shown - 1, 1)
    }
  }

  fn press(key: KeyEvent) {
    is_covered = not Window.find("dialog[open], [role=menu]", "").is_empty()
    if not is_covered and @listener.press(key, commands()) is some(shortcut) { run(shortcut) }
  }

  <div class="with-aside" data-never-store="" on.keydown={press(event)}>
    <LayoutKeys on.press={press(value)}/>
    <article class="card stack quiz">
      <div class="stack asked" aria-live="polite">
        <small class="muted">{say(:counter(@shown, @questions.size))}</small>
        <StatementLine wording={@question.statement.wording} offices={@overview.offices}/>
      </div>
      <AnswerFields id={id} question={@question} key={@question.statement.id}/>
      <div class="row">
        <button disabled={@shown == 1} on.click={run(:previous)}>
          <Icon name={icons.arrow_left}/>
          {translate("Back")}
        </button>
        if @shown < @questions.size {
          <NextButton is_answered={@question.answer.position is not none} on.click={run(:next)}/>
        } else {
          <a class="button primary end" href="/elections/{id}/matches">
            {translate("See your matches")}
            <Icon name={icons.arrow_right}/>
          </a>
        }
      </div>
    </article>
    <aside class="card stack">
      <AnswerProgress id={id} questions={@questions} shown={@shown} on.jump={@number = value}/>
      <details class="wide-only">
        <summary>{translate("Keyboard shortcuts")}</summary>
        <shortcuts.Sheet commands={commands()}/>
      </details>
    </aside>
  </div>
}

// A choice shows at once, while it's on its way to the server.
fn with_unsaved(question: Question) -> Question {
  var shown = copy question
  if Server.answers.set_position.pending_for(question.statement.id) is some(sent) {
    shown.answer.position = sent.position
  }

  if Server.answers.set_double.pending_for(question.statement.id) is some(sent) {
    shown.answer.is_double = sent.is_double
  }

  shown
}

fn commands() -> List<Command<Shortcut>> {
  choices = Position.all.map(position => Command {
    id: Shortcut.choose(position),
    label: position_name(position),
    keys: "{position.step() + 1}",
  })

  choices + [
    Command { id: Shortcut.double, label: translate("Counts double"), keys: "d" },
    Command { id: Shortcut.next, label: translate("Next"), keys: "n" },
    Command { id: Shortcut.previous, label: translate("Back"), keys: "b" },
  ]
}

view AnswerFields(id: Text, question: Question) {
  live statement_id = question.statement.id

  <Scale>
    for position in Position.all key position {
      <Choice position={position}>
        <input
          type="radio"
          name="position"
          checked={question.answer.position == position}
          on.change={Server.answers.set_position(@statement_id, id, position)}
        />
      </Choice>
    }
  </Scale>
  <div class="row weight">
    <label>
      <input
        type="checkbox"
        role="switch"
        checked={question.answer.is_double}
        on.change={Server.answers.set_double(@statement_id, id, checked)}
      />
      {translate("This matters double to me")}
    </label>
    <button
      class="ghost small end"
      disabled={question.answer.position is none}
      on.click={Server.answers.set_position(@statement_id, id, none)}
    >
      {translate("Clear answer")}
    </button>
  </div>
}

view NextButton(is_answered: Bool, on.click) {
  <button class="end" class.primary={is_answered} on.click={on.click()}>
    if is_answered { {translate("Next")} } else { {translate("Skip")} }
    <Icon name={icons.arrow_right}/>
  </button>
}
