import icons { Icon }
import widgets/dialog
import widgets/shortcuts
import widgets/tabs
import widgets/toasts
import widgets/tooltips
import ./views/repairs_screen { RepairsScreen }
import ./commands
import ./desk
import ./rules/queue { Entry }
import ./screens
import ./views/accounts_screen { AccountsScreen }
import ./views/log_question { LogQuestion }
import ./views/log_screen { LogScreen }
import ./views/progress { Progress }
import ./views/queue_screen { QueueScreen }

// No screen or key can go around the question that comes before a revival.
claim before desk.decide(_, made) {
  Entry.needs_asking(_, made) returned false or dialog.confirm returned true
}

// Nor can any throw her decisions away with their log, unless she says so.
claim before desk.open(text) {
  desk.would_lose_decisions(text) returned false
    or dialog.confirm returned true
    or log_question.ask returned :start_over
}

// Nor keep any but those that she was told of, and agreed to.
claim before desk.open_keeping(move) {
  log_question.ask(move) returned :keep and desk.is_current(move) returned true
}

view Page() {
  <div class="app" on.keydown={commands.press(event)}>
    <header class="top">
      <span class="name"><Icon name={icons.history}/> "Replay or Drop"</span>
      <tabs.Tabs
        id="screens"
        aria-label="Screens"
        items={screens.available}
        selected={screens.current}
        on.select={screens.show(value)}
      >
        view label(item) { {item.label} }
      </tabs.Tabs>
      if screens.current != :log { <Tools/> }
    </header>
    // The key starts each screen at its top.
    <main key={screens.current}>
      if desk.is_held_back {
        <p class="alert warning held-back" role="status">
          "This tab isn't saving, since that would erase another tab's decisions. "
          "Compare your log again to keep both."
        </p>
      }
      if screens.current != :log { <Progress/> }
      <tabs.Panel id="screens" class="screen">
        match screens.current {
          :log => <LogScreen on.open={screens.show_whole_queue()}/>
          :queue => <QueueScreen/>
          :accounts => <AccountsScreen/>
          :repairs => <RepairsScreen/>
        }
      </tabs.Panel>
    </main>
    if commands.shows_help { <Help/> }
    <LogQuestion/>
    <dialog.ConfirmDialog/>
    <toasts.ToastList/>
    <tooltips.Tooltips/>
  </div>
}

view Tools() {
  <div class="tools">
    <button
      class="ghost icon"
      aria-label="Undo"
      data-tip="Undo"
      disabled={not desk.history.can_undo()}
      on.click={desk.undo()}
    >
      <Icon name={icons.undo_2}/>
    </button>
    <button
      class="ghost icon"
      aria-label="Redo"
      data-tip="Redo"
      disabled={not desk.history.can_redo()}
      on.click={desk.redo()}
    >
      <Icon name={icons.redo_2}/>
    </button>
    <button
      class="ghost icon wide-only"
      aria-label="Keys"
      data-tip="Keys"
      on.click={commands.show_help(true)}
    >
      <Icon name={icons.keyboard}/>
    </button>
  </div>
}

view Help() {
  <dialog.Dialog aria-label="Keys" on.close={commands.show_help(false)}>
    <div class="stack">
      <h2>"Keys"</h2>
      <shortcuts.Sheet commands={commands.all}/>
      <button on.click={commands.show_help(false)}>"Close"</button>
    </div>
  </dialog.Dialog>
}
