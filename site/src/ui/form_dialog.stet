// A dialog that can't lose what's been typed in it. A click outside does nothing, and once anything
// in it has changed, nor does Escape.
import widgets/dialog

// Typing is heard here, since a field such as a half-written date has no value to compare. A change
// that a button makes is the caller's to report.
pub view FormDialog(
  class: Literal,
  title: Str,
  edit has_changed: Bool,
  children: view(),
  on.close,
) {
  <dialog.AlertDialog
    class={class}
    aria-label={title}
    on.input={@has_changed = true}
    on.close={if not @has_changed { on.close() }}
  >
    children()
  </dialog.AlertDialog>
}
