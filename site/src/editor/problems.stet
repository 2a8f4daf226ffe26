// Why the editor's form isn't saved. The editor reports each problem here, and `Problem` shows it.

// What a form fails with if it breaks a rule, though each of its fields can be read.
pub data Mistake { text: Text }

// A mistake is in what was typed, and is shown until the form changes. A refusal comes from the
// sheet, and is shown until the form closes. There can be one of each.
pub type Cause = mistake | refusal

var reported = Map<Cause, Text>()

pub fn report(cause: Cause, text: Str) { @reported[cause] = text }

pub fn clear(cause: Cause) { _ = @reported.swap_remove(cause) }

pub fn clear_all() { @reported.clear() }

// A form with many bands is longer than a phone's screen, so its problem may be out of sight.
pub fn scroll_to(cause: Cause) {
  if @reported.has(cause) { Window.scroll_into_view("problem-{cause.name}") }
}

pub view Problem(cause: Cause) {
  if @reported.get(cause) is some(text) {
    <p id="problem-{cause.name}" class="alert danger" role="alert">{text}</p>
  }
}
