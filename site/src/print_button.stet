// Under a letter or a record, each of which is made to be printed.
import icons { Icon }

pub view PrintButton() {
  <div class="paper-actions">
    <button on.click={Window.print()}><Icon name={icons.printer}/>"Print"</button>
  </div>
}
