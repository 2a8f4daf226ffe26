// Asks before another sheet replaces the saved one.
import widgets/dialog
import ../replacing

// This isn't a `dialog.confirm`, which goes unanswered when a link is opened over the running page.
pub view ReplaceQuestion() {
  if replacing.proposed is some(other) {
    <dialog.AlertDialog
      class="confirm"
      aria-label="Open {other.name}?"
      on.close={replacing.decline()}
    >
      <h2>"Open {other.name}?"</h2>
      <p>"It will replace the sheet that's saved in this browser."</p>
      <div class="confirm-buttons">
        <button on.click={replacing.decline()}>"Keep mine"</button>
        <button class="primary" on.click={replacing.accept()}>"Open it"</button>
      </div>
    </dialog.AlertDialog>
  }
}
