// What a sponsor's promises and their prices share: the buttons on a row, and the dialogs' frame.
import widgets/dialog

// `name` is as in "the price from Mar 1, 2027". `on.remove` is sent once that's confirmed.
pub view EditAndRemove(name: Str, may_remove: Bool = true, on.edit, on.remove) {
  <button class="ghost" aria-label="Edit {name}" on.click={on.edit()}>"Edit"</button>
  if may_remove {
    <button
      class="ghost"
      aria-label="Remove {name}"
      on.click={
        if await dialog.confirm("Remove {name}?", accept: "Remove", is_destructive: true) {
          await on.remove()
        }
      }
    >
      "Remove"
    </button>
  }
}

// `save` is the label of the button that sends the form.
pub view FormDialog(
  label: Str,
  heading: Str,
  save: Str,
  is_long: Bool = false,
  on.close,
  children: view(),
  ...form,
) {
  <dialog.AlertDialog aria-label={label} class.long-form={is_long} on.close={on.close()}>
    <form ...>
      <h2>{heading}</h2>
      children()
      <footer>
        <button class="primary">{save}</button>
        <button type="button" on.click={on.close()}>"Cancel"</button>
      </footer>
    </form>
  </dialog.AlertDialog>
}
