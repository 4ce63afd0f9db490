// A row on the secretary's desk that can be edited in place or removed, as a statement's or an
// office's is.
import calls { Seen }
import icons { Icon }
import messages { translate }
import widgets/dialog

// It shows `children` and its two buttons, or else `editor`. That's the caller's, since a form's
// draft has to belong to the view that draws its fields. `question` is asked over the item's
// `name`.
pub view DeskRow<T: Owned + Copy + Equal>(
  item: T,
  name: Text,
  edit_label: Text,
  remove_label: Text,
  question: Text,
  edit is_editing: Bool,
  editor: view(),
  children: view(),
  on.remove: Seen<T>,
  ...div,
) {
  live decision = calls.deciding_on(item)

  if @is_editing {
    editor()
  } else {
    <div class="desk-row" ...>
      children()
      <button class="ghost icon" aria-label={edit_label} on.click={@is_editing = true}>
        <Icon name={icons.pencil}/>
      </button>
      <button
        class="ghost icon"
        aria-label={remove_label}
        on.click={
          is_sure = await dialog.confirm(
            question,
            detail: name,
            accept: translate("Remove"),
            is_destructive: true,
          )
          if is_sure { await on.remove(@decision.seen) }
        }
      >
        <Icon name={icons.trash}/>
      </button>
    </div>
  }
}
