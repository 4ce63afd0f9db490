// Asks the secretary which office someone stands for.
import messages { translate }
import widgets/dialog
import ../../share/office { Office }
import ./office_text { OfficeTitle }

table Say                      | text: Literal? {
  ask(name: Text, email: Text) | `Which office does {name} ({email}) stand for?`
}

Say is translated

// `current` is the office that they have now, and `on.choose` is sent another's id.
pub view OfficeChoice(
  name: Text,
  email: Text,
  offices: List<Office>,
  current: Text? = none,
  note: Text? = none,
  on.choose: Text,
  on.close,
) {
  <dialog.Dialog aria-label={say(:ask(name, email))} on.close={on.close()}>
    <div class="stack office-choice">
      <h2>{say(:ask(name, email))}</h2>
      if note is some(words) { <p class="muted">{words}</p> }
      for office in offices {
        <button
          disabled={office.id == current}
          on.click={
            await on.choose(office.id)
            await on.close()
          }
        >
          <OfficeTitle terms={office.terms}/>
        </button>
      }
      <button class="ghost" autofocus on.click={on.close()}>{translate("Cancel")}</button>
    </div>
  </dialog.Dialog>
}
