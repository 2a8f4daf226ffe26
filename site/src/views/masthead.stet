// The title, the home's address, and the buttons that act on the whole sheet.
import icons { Icon }
import widgets/menus
import widgets/tooltips
import ../desk
import ../history
import ../replacing
import ../sharing

pub view Masthead() {
  <header>
    <h1>"What the Seller Keeps"</h1>
    <input
      class="screen-only"
      aria-label="Address of the home"
      placeholder="Address of the home"
      maxlength="120"
      autocomplete="off"
      value={desk.current.address}
      on.input={desk.change(sale => sale.address = copy value, control: "address")}
    />
    <div class="buttons screen-only">
      <button
        class="ghost icon"
        aria-label="Undo"
        data-tip="Undo"
        disabled={not history.can_undo}
        on.click={history.undo_step()}
      >
        <Icon name={icons.undo_2}/>
      </button>
      <button
        class="ghost icon"
        aria-label="Redo"
        data-tip="Redo"
        disabled={not history.can_redo}
        on.click={history.redo_step()}
      >
        <Icon name={icons.redo_2}/>
      </button>
      <menus.Menu class="ghost">
        view label() { <Icon name={icons.file_plus}/>"New" }
        <menus.MenuItem on.click={replacing.start_blank()}>"Blank sheet"</menus.MenuItem>
        <menus.MenuItem on.click={replacing.open_example()}>"Example sale"</menus.MenuItem>
      </menus.Menu>
      <button class="ghost" on.click={sharing.copy_link()}>
        <Icon name={icons.link}/>"Copy link"
      </button>
      <button class="primary" on.click={Window.print()}><Icon name={icons.printer}/>"Print"</button>
    </div>
    <p class="print-only">{desk.current.address}</p>
    <tooltips.Tooltips/>
  </header>
}
