import icons { Icon }
import widgets/toasts
import widgets/tooltips
import ./desk
import ./views/replay_page { ReplayPage }

view Page() {
  <div class="app">
    <header class="top-bar">
      <h1><Icon name={icons.timer}/>"Deadline Clock"</h1>
      <p class="muted wide-only">"Was the reply late? See which minutes counted."</p>
    </header>
    <main class="workspace">
      if desk.chosen is some(review) {
        <ReplayPage key={review.ticket.reference} review={review}/>
      }
    </main>
    <toasts.ToastList/>
    <tooltips.Tooltips/>
  </div>
}
