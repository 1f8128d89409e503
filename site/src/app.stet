import icons { Icon }
import widgets/dialog
import widgets/tabs
import widgets/toasts
import widgets/tooltips
import ./desk
import ./selection
import ./views/log_screen { LogScreen }
import ./views/progress { Progress }
import ./views/queue_screen { QueueScreen }

table Screen | label: Str {
  log        | "Log"
  queue      | "Queue"
}

var chosen_screen: Screen = if desk.is_open { :queue } else { :log }

live screen = if desk.is_open { @chosen_screen } else { Screen.log }

fn show_queue() {
  selection.narrow(:everything, "")
  @chosen_screen = :queue
}

view Page() {
  <div class="app">
    <header class="top">
      <span class="name"><Icon name={icons.history}/> "Replay or Drop"</span>
      <tabs.Tabs
        id="screens"
        aria-label="Screens"
        items={if desk.is_open { Screen.all } else { Screen.all[..1] }}
        selected={@screen}
        on.select={@chosen_screen = value}
      >
        view label(item) { {item.label} }
      </tabs.Tabs>
      if @screen != :log { <Tools/> }
    </header>
    <main>
      if @screen != :log { <Progress/> }
      <tabs.Panel id="screens" class="screen">
        match @screen {
          :log => <LogScreen on.open={show_queue()}/>
          :queue => <QueueScreen/>
        }
      </tabs.Panel>
    </main>
    <dialog.ConfirmDialog/>
    <toasts.ToastList/>
    <tooltips.Tooltips/>
  </div>
}

view Tools() {
  <div class="tools">
    <button
      class="ghost icon"
      aria-label="Undo"
      data-tip="Undo"
      disabled={not desk.history.can_undo()}
      on.click={desk.undo()}
    >
      <Icon name={icons.undo_2}/>
    </button>
    <button
      class="ghost icon"
      aria-label="Redo"
      data-tip="Redo"
      disabled={not desk.history.can_redo()}
      on.click={desk.redo()}
    >
      <Icon name={icons.redo_2}/>
    </button>
  </div>
}
