// The buttons that end a form. Cancel throws away what was typed, which no other way of closing a
// form does.
import messages { translate }

// `label` is that of the button that sends the form.
pub view FormFooter(label: Str, may_cancel: Bool = true, on.cancel) {
  <footer>
    if may_cancel {
      <button
        type="button"
        on.click={
          form.reset()
          on.cancel()
        }
      >
        {translate("Cancel")}
      </button>
    }
    <button class="primary">{label}</button>
  </footer>
}
