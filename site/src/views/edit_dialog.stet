import widgets/dialog
import ../words { say }

// The frame and the buttons for adding or editing one thing. Remove closes it, but Save leaves that
// to `on.save`, which may refuse what she has typed.
pub view EditDialog(title: Str, can_remove: Bool, children: view(), on.save, on.remove, on.close) {
  // This kind stays open after a stray tap outside it, which would lose what she has typed.
  <dialog.AlertDialog role="dialog" aria-label={title} on.close={on.close()}>
    <form on.submit={on.save()}>
      <h2>{title}</h2>
      children()
      <footer>
        if can_remove {
          <button
            type="button"
            class="ghost remove"
            on.click={
              on.remove()
              on.close()
            }
          >
            {say(:remove)}
          </button>
        }
        <button type="button" on.click={on.close()}>{say(:cancel)}</button>
        <button class="primary">{say(:save)}</button>
      </footer>
    </form>
  </dialog.AlertDialog>
}
