// Goes beside any figure that could mislead by itself.
import icons { Icon }

pub view Warning(sentences: [Text]) {
  if not sentences.is_empty() {
    <div class="alert warning" role="note" aria-label="Warning">
      for i, sentence in sentences key i {
        <p><Icon name={icons.triangle_alert}/>{sentence}</p>
      }
    </div>
  }
}
