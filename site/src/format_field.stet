// A field for an email address or a date. The browser checks those itself, and would refuse one in
// its own language, which needn't be the page's.
import browser
import messages { translate }

pub view FormatField(label: Str, ...input) {
  <div><label>{label} <input on.mount={watch(element)} .../></label></div>
}

// This has to come before Stet's own listener, which shows the field's message.
fn watch(field: HTMLInputElement) {
  form = field.form else return
  form.on_submit(_ => field.set_custom_validity(problem(field.validity)), capture: true)
}

fn problem(validity: ValidityState) -> Text {
  if validity.type_mismatch { return translate("That isn't a valid email address.") }
  if validity.bad_input { translate("Enter a date.") } else { "" }
}
