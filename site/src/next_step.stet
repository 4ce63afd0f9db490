// The top of the secretary's desk, which says where an election stands and moves it along.
import calls
import icons { Icon }
import locale
import messages { translate }
import router
import widgets/dialog
import ../../share/details { Stage }
import ../../src/desk { Desk }

table Say                 | text: Literal? {
  not_due(day: Text)      | `The candidates were given until {day}.`
  unfinished(names: Text) | `Some statements still have no answer from {names}.`
  vacant(office: Text)    | `Nobody is standing for {office}.`
  disabled(name: Text)    | `{name} can't sign in, because their account is disabled.`
  invited(name: Text)     | `{name} can't sign in, because they haven't accepted their invitation.`
}

Say is translated

// `has_unsaved_work` says whether opening would leave out some typing. `children` are more buttons.
pub view NextStep(id: Text, desk: Desk, has_unsaved_work: fn() -> Bool, children: view()) {
  live decision = calls.deciding_on(desk)

  <div class="card stack">
    <ol class="stages">
      for i, stage in Stage.all key stage {
        <li aria-current={if stage == desk.stage { "step" }}>
          <span class="ordinal">
            if i < Int(desk.stage) { <Icon name={icons.check}/> } else { "{i + 1}" }
          </span>
          {stage_task(stage)}
        </li>
      }
    </ol>
    <p class="muted prose">{stage_advice(desk.stage)}</p>
    <div class="row">
      if desk.stage == :draft {
        <button
          class="primary"
          on.click={
            if await confirm_opening(desk, has_unsaved_work) {
              await Server.desk.open(id, @decision.seen)
            }
          }
        >
          <Icon name={icons.send}/>
          {translate("Open to candidates")}
        </button>
      }
      if desk.stage == :collecting {
        <button
          class="primary"
          on.click={
            if await confirm_publishing(desk) { await Server.desk.publish(id, @decision.seen) }
          }
        >
          <Icon name={icons.megaphone}/>
          {translate("Publish the replies")}
        </button>
      }
      children()
      if desk.stage != :published {
        <button
          class="ghost end"
          on.click={
            if await confirm_deleting() {
              await Server.desk.delete(id, @decision.seen)
              router.push("/")
            }
          }
        >
          <Icon name={icons.trash}/>
          {translate("Delete election")}
        </button>
      }
    </div>
  </div>
}

fn stage_task(stage: Stage) -> Text {
  match stage {
    :draft => translate("Write the statements")
    :collecting => translate("Candidates reply")
    :published => translate("Members compare")
  }
}

fn stage_advice(stage: Stage) -> Text {
  match stage {
    :draft => translate("Only secretaries can see a draft. Open it when the statements are final.")
    :collecting =>
      translate("The replies are sealed until you publish them. Not even you can read them.")
    :published => translate(
      "The replies are final. Members' answers are private, so there are no results to see here."
    )
  }
}

// Another tab may begin typing while the usual question is up, so this looks again after it.
fn confirm_opening(desk: Desk, has_unsaved_work: fn() -> Bool) -> Bool {
  question = translate("Open this election to the candidates?")
  if not has_unsaved_work() {
    if not await ask_to_open(question, desk) { return false }
    if not has_unsaved_work() { return true }
  }

  warning =
    translate("What you typed for a statement or an office is unsaved, and will be left out.")
  await ask_to_open("{warning} {question}", desk)
}

fn ask_to_open(question: Str, desk: Desk) -> Bool {
  detail = if desk.offices.is_empty() {
    translate(
      "Each gets an email. After this, the statements can't be changed, but you can still add or remove candidates."
    )
  } else {
    translate(
      "Each gets an email. After this, the offices and the statements can't be changed, but you can still add, move or remove candidates."
    )
  }

  await dialog.confirm(question, detail: detail, accept: translate("Open"))
}

fn confirm_publishing(desk: Desk) -> Bool {
  var warnings = List<Text>()
  today = locale.local_date(Clock.now())
  if (desk.details.replies_due, today) is (some(due), some(day)) and day <= due {
    warnings.push(say(:not_due(locale.date(due))))
  }

  for candidate in desk.candidates {
    lockout = candidate.lockout else continue
    warnings.push(match lockout {
      :disabled => say(:disabled(candidate.name))
      :invited => say(:invited(candidate.name))
    })
  }

  behind = desk.candidates.filter(it => it.reply_count < it.asked_count).map(it => it.name)
  if not behind.is_empty() { warnings.push(say(:unfinished(locale.list(behind)))) }
  for office in desk.offices {
    if desk.candidates.any(it => it.office_id == office.id) { continue }
    warnings.push(say(:vacant(office.terms.name)))
  }

  warnings.push(
    translate(
      "Every member will see the replies, and no candidate can change theirs. This can't be undone."
    )
  )
  await dialog.confirm(
    translate("Publish the replies?"),
    detail: warnings.join(" "),
    accept: translate("Publish"),
  )
}

fn confirm_deleting() -> Bool {
  await dialog.confirm(
    translate("Delete this election?"),
    detail: translate("Its statements, and all that the candidates have written, will be lost."),
    accept: translate("Delete"),
    is_destructive: true,
  )
}
