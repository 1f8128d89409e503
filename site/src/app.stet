// The page's frame, and the claims that it asks before it revives or loses anything.
import icons { Icon }
import widgets/dialog
import widgets/shortcuts
import widgets/tabs
import widgets/toasts
import widgets/tooltips
import ./commands
import ./desk
import ./moving
import ./rules/queue { Entry }
import ./saving
import ./screens
import ./views/accounts_screen { AccountsScreen }
import ./views/log_question { LogQuestion }
import ./views/log_screen { LogScreen }
import ./views/progress { Progress }
import ./views/queue_screen { QueueScreen }
import ./views/repairs_screen { RepairsScreen }

// No screen or key can go around the question that comes before a revival.
claim before desk.decide(_, made) {
  Entry.needs_asking(_, made) returned false or dialog.confirm returned true
}

// Nor can any throw her decisions away with their log, unless she says so.
claim before moving.open(text) {
  moving.catch_up_and_plan(text) returned none
    or dialog.confirm returned true
    or log_question.ask returned :start_over
}

// Nor keep any but those that she was told of, and agreed to.
claim before moving.open_keeping(move) {
  log_question.ask(move) returned :keep and moving.catch_up_and_recheck(move) returned true
}

// Nor go around those three by saving for itself.
claim never uses saving.revise except [
  desk.decide,
  desk.clear_decision,
  desk.take_advice,
  desk.close,
  desk.close_all,
  desk.remove_closing,
]

claim never uses saving.replace_work except [moving.open, moving.open_keeping]

view Page() {
  <div class="app" on.keydown={commands.press(event)}>
    <header class="top">
      <span class="name"><Icon name={icons.history}/> "Replay or Drop"</span>
      <tabs.Tabs
        id="screens"
        aria-label="Screens"
        items={screens.available}
        selected={screens.current}
        on.select={screens.show(value)}
      >
        view label(item) { {item.label} }
      </tabs.Tabs>
      if screens.current != :log { <Tools/> }
    </header>
    // The key starts each screen at its top.
    <main key={screens.current}>
      if saving.is_held_back {
        <p class="alert warning held-back" role="status">
          "This tab isn't saving, since that would erase another tab's decisions. "
          "Compare your log again to keep both."
        </p>
      }
      if screens.current != :log { <Progress/> }
      <tabs.Panel id="screens" class="screen">
        match screens.current {
          :log => <LogScreen on.open={screens.show_whole_queue()}/>
          :queue => <QueueScreen/>
          :accounts => <AccountsScreen/>
          :repairs => <RepairsScreen/>
        }
      </tabs.Panel>
    </main>
    if commands.shows_help { <Help/> }
    <LogQuestion/>
    <dialog.ConfirmDialog/>
    <toasts.ToastList/>
    <tooltips.Tooltips/>
  </div>
}

view Tools() {
  <div class="tools">
    <button
      class="ghost icon"
      aria-label="Undo"
      data-tip="Undo"
      disabled={not saving.history.can_undo()}
      on.click={saving.undo()}
    >
      <Icon name={icons.undo_2}/>
    </button>
    <button
      class="ghost icon"
      aria-label="Redo"
      data-tip="Redo"
      disabled={not saving.history.can_redo()}
      on.click={saving.redo()}
    >
      <Icon name={icons.redo_2}/>
    </button>
    <button
      class="ghost icon wide-only"
      aria-label="Keys"
      data-tip="Keys"
      on.click={commands.show_help(true)}
    >
      <Icon name={icons.keyboard}/>
    </button>
  </div>
}

view Help() {
  <dialog.Dialog aria-label="Keys" on.close={commands.show_help(false)}>
    <div class="stack">
      <h2>"Keys"</h2>
      <shortcuts.Sheet commands={commands.all}/>
      <button on.click={commands.show_help(false)}>"Close"</button>
    </div>
  </dialog.Dialog>
}
