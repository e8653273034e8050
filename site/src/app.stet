import icons { Icon }
import widgets/tabs
import widgets/toasts
import widgets/tooltips
import ./desk
import ./views/replay_page { ReplayPage }
import ./views/ticket_list { TicketList }

view Page() {
  <div class="app">
    <header class="top-bar">
      <h1><Icon name={icons.timer}/>"Deadline Clock"</h1>
      <p class="muted wide-only">"Was the reply late? See which minutes counted."</p>
    </header>
    <Workspace/>
    <toasts.ToastList/>
    <tooltips.Tooltips/>
  </div>
}

view Workspace() {
  <main id="workspace" class="workspace">
    <tabs.Tabs
      id="screens"
      aria-label="Screens"
      items={desk.Screen.all}
      selected={desk.screen}
      on.select={desk.show(value)}
    >
      view label(screen) {
        match screen {
          :replay => "Replay"
          :tickets => "All tickets ({desk.reviews.size})"
        }
      }
    </tabs.Tabs>
    <tabs.Panel id="screens" class="screen">
      if desk.screen == :tickets {
        <TicketList/>
      } else if desk.chosen is some(review) {
        <ReplayPage review={review}/>
      } else {
        <p class="empty">
          "There's no ticket to replay. Add one, or import some from the File menu."
        </p>
      }
    </tabs.Panel>
  </main>
}
