// The one warning for all that couldn't be saved. It takes the title's place, since a phone has no
// other room to spare.
import browser
import ../saved/failures
import ../wording

pub view Unsaved() {
  warning = wording.warn_unsaved(failures.current) else return

  <div>
    <p class="unsaved" role="alert" popover="manual" on.mount={Window.show_above_modals(element)}>
      {warning}
    </p>
  </div>
}
