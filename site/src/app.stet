import icons { Icon }
import widgets/dialog
import widgets/toasts
import ./views/log_screen { LogScreen }

view Page() {
  <div class="app">
    <header class="top">
      <span class="name"><Icon name={icons.history}/> "Replay or Drop"</span>
    </header>
    <main><LogScreen/></main>
    <dialog.ConfirmDialog/>
    <toasts.ToastList/>
  </div>
}
