// Undo and Redo, which go back and forth through the desk's changes.
import extra/undo
import widgets/toasts
import ./desk
import ./rules/sale { Sale }

var steps = undo.History<Sale>.new()

// The control that made the latest change, if its next one should join the same step.
var last_control: Text? = none

pub live can_undo = @steps.can_undo()
pub live can_redo = @steps.can_redo()

// Notes a change from `before`. A run of changes from one `control`, such as the keys of a price,
// is undone all at once. It lasts until `end_step`.
pub fn record(before: Sale, control: Str?) {
  if control is none or control != @last_control { @steps.record(before) }
  @last_control = control
  show_undo_toast.stop()
}

pub fn end_step() { @last_control = none }

pub fn undo_step() {
  var sale = desk.latest()

  // An entry that was put back has left a step that changes nothing, so go past any of those.
  while @steps.undo(edit sale) and sale == desk.current {}
  go_to(sale)
}

pub fn redo_step() {
  var sale = desk.latest()
  while @steps.redo(edit sale) and sale == desk.current {}
  go_to(sale)
}

fn go_to(sale: Sale) {
  desk.restore(sale)
  end_step()
  show_undo_toast.stop()
}

// This follows a change in another tab, which Undo would otherwise erase.
pub fn forget() {
  @steps.clear()
  end_step()
  show_undo_toast.stop()
}

// Any later change stops this, since its button would then undo the wrong one.
pub action show_undo_toast(notice: Text) {
  restart if running

  if await toasts.show_with_button(notice, "Undo that") { undo_step() }
}
