import icons { Icon }
import widgets/dialog
import widgets/tabs
import widgets/toasts
import widgets/tooltips
import ./views/repairs_screen { RepairsScreen }
import ./desk
import ./screens
import ./views/accounts_screen { AccountsScreen }
import ./views/log_screen { LogScreen }
import ./views/progress { Progress }
import ./views/queue_screen { QueueScreen }

view Page() {
  <div class="app">
    <header class="top">
      <span class="name"><Icon name={icons.history}/> "Replay or Drop"</span>
      <tabs.Tabs
        id="screens"
        aria-label="Screens"
        items={screens.available}
        selected={screens.current}
        on.select={screens.show(value)}
      >
        view label(item) { {item.label} }
      </tabs.Tabs>
      if screens.current != :log { <Tools/> }
    </header>
    <main>
      if screens.current != :log { <Progress/> }
      <tabs.Panel id="screens" class="screen">
        match screens.current {
          :log => <LogScreen on.open={screens.show_whole_queue()}/>
          :queue => <QueueScreen/>
          :accounts => <AccountsScreen/>
          :repairs => <RepairsScreen/>
        }
      </tabs.Panel>
    </main>
    <dialog.ConfirmDialog/>
    <toasts.ToastList/>
    <tooltips.Tooltips/>
  </div>
}

view Tools() {
  <div class="tools">
    <button
      class="ghost icon"
      aria-label="Undo"
      data-tip="Undo"
      disabled={not desk.history.can_undo()}
      on.click={desk.undo()}
    >
      <Icon name={icons.undo_2}/>
    </button>
    <button
      class="ghost icon"
      aria-label="Redo"
      data-tip="Redo"
      disabled={not desk.history.can_redo()}
      on.click={desk.redo()}
    >
      <Icon name={icons.redo_2}/>
    </button>
  </div>
}
