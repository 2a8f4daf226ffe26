// A home seller's proceeds sheet.
import widgets/toasts
import ./desk
import ./double_press
import ./editor/editor { Editor }
import ./history
import ./views/bills_panel { BillsPanel }
import ./views/goal_panel { GoalPanel }
import ./views/masthead { Masthead }
import ./views/offer_panel { OfferPanel }
import ./views/replace_question { ReplaceQuestion }
import ./views/sheet_table { SheetTable }
import ./views/summary { Summary }

view Page() {
  <div
    class="page"
    on.mount={double_press.listen()}
    on.focusout={history.end_step()}
    on.keydown.enter={history.end_step()}
  >
    <Masthead/>
    if desk.is_unreadable {
      <p class="alert warning" role="alert">
        "The saved sheet couldn't be read, so this is the example."
      </p>
    }
    <main>
      <Summary home={desk.home} offer={desk.offer}/>
      <div class="controls screen-only"><OfferPanel/></div>
      <div class="details">
        <GoalPanel/>
        <SheetTable/>
        <BillsPanel/>
      </div>
    </main>
    <footer class="muted">
      "The closing day is the {desk.home.closing_day_owner.name}'s. "
      "This is an estimate, before any income tax. The settlement statement has the final figures."
    </footer>
    <Editor/>
    <ReplaceQuestion/>
    <toasts.ToastList/>
  </div>
}
