// Signing out, which erases the typing that the device holds. Only a draft can be found from here,
// so every form that's worth keeping needs a `drafts.Autosave`.
import drafts
import messages { translate }
import widgets/dialog

pub action begin() {
  skip if running

  if drafts.all.is_empty() or await confirm_erasing() { Server.sign_out("/") }
}

fn confirm_erasing() -> Bool {
  await dialog.confirm(
    translate("Sign out, and erase what you haven't sent?"),
    detail: translate(
      "This device has text that you typed and haven't saved, here or on another screen."
    ),
    accept: translate("Erase and sign out"),
    is_destructive: true,
  )
}
