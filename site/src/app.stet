// The page's frame: the rules at the side, and beside them the tickets that they judge.
import icons { Icon }
import viewport
import extra/panes { Pane, Panes }
import widgets/shortcuts { Command }
import widgets/tabs
import widgets/toasts
import widgets/tooltips
import ./desk { Screen }
import ./views/files { FileMenu }
import ./views/forms { OpenForm }
import ./views/present { PresentButton }
import ./views/replay_page { ReplayPage }
import ./views/rulebook { Rulebook }
import ./views/ticket_list { TicketList }

type Shortcut = undo | redo

const commands = [
  Command { id: Shortcut.undo, label: "Undo", keys: "mod+z" },
  Command { id: Shortcut.redo, label: "Redo", keys: "mod+shift+z" },
]

const layout = [
  Pane { label: "Rulebook", size: 400, least: 340, most: 640, collapses: true },
  Pane { label: "Workspace", least: 480 },
]

live is_wide = viewport.width >= 1180

view Page() {
  var listener = shortcuts.Listener()

  fn press(key: KeyEvent) {
    match @listener.press(key, commands) else return {
      :undo => desk.undo_change()
      :redo => desk.redo_change()
    }
  }

  <div class="app" on.keydown={press(event)}>
    <TopBar/>
    if @is_wide {
      <Panes panes={layout}>
        view pane(index) {
          if index == 0 { <Rulebook/> } else { <Workspace/> }
        }
      </Panes>
    } else {
      <Workspace/>
    }
    <OpenForm/>
    <toasts.ToastList/>
    <tooltips.Tooltips/>
  </div>
}

view TopBar() {
  <header class="top-bar">
    <h1><Icon name={icons.timer}/>"Deadline Clock"</h1>
    if @is_wide {
      <p class="muted">"Was the reply late? See which minutes counted."</p>
    }
    <div class="row tools">
      <PresentButton/>
      <button
        class="ghost icon"
        aria-label="Undo"
        data-tip="Undo"
        disabled={not desk.can_undo}
        on.click={desk.undo_change()}
      >
        <Icon name={icons.undo_2}/>
      </button>
      <button
        class="ghost icon"
        aria-label="Redo"
        data-tip="Redo"
        disabled={not desk.can_redo}
        on.click={desk.redo_change()}
      >
        <Icon name={icons.redo_2}/>
      </button>
      <FileMenu/>
      <button aria-label="New ticket" on.click={forms.open(:new_ticket(desk.book.blank_ticket()))}>
        <Icon name={icons.plus}/><span class="wide-only">"New ticket"</span>
      </button>
    </div>
  </header>
}

view Workspace() {
  live screens = Screen.all.filter(screen => screen != :rules or not @is_wide)
  live shown = if @screens.has(desk.screen) { desk.screen } else { Screen.replay }

  <main id="workspace" class="workspace">
    if desk.is_unreadable {
      <p class="alert warning" role="alert">
        "Your saved work couldn't be read, so this is the sample. "
        "The File menu offers your work as a download, now or later."
      </p>
    }
    <tabs.Tabs
      id="screens"
      aria-label="Screens"
      items={@screens}
      selected={@shown}
      on.select={desk.show(value)}
    >
      view label(screen) {
        match screen {
          :replay => "Replay"
          :tickets => "All tickets ({desk.reviews.size})"
          :rules => "Rules"
        }
      }
    </tabs.Tabs>
    <tabs.Panel id="screens" class="screen">
      match @shown {
        :rules => <Rulebook/>
        :tickets => <TicketList/>
        :replay => if desk.chosen is some(review) {
          <ReplayPage review={review}/>
        } else {
          <p class="empty">
            "There's no ticket to replay. Add one, or import some from the File menu."
          </p>
        }
      }
    </tabs.Panel>
  </main>
}
