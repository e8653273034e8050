// The page's frame: the rules at the side, and beside them the tickets that they judge.
import icons { Icon }
import viewport
import extra/panes { Pane, Panes }
import widgets/shortcuts { Command }
import widgets/tabs
import widgets/toasts
import widgets/tooltips
import ./desk
import ./navigation { Screen }
import ./saved_work { Direction }
import ./views/files { FileMenu }
import ./views/forms { OpenForm }
import ./views/present { PresentButton }
import ./views/replay_page { ReplayPage }
import ./views/rulebook { Rulebook }
import ./views/ticket_list { TicketList }

const commands = [
  Command { id: Direction.back, label: "Undo", keys: "mod+z" },
  Command { id: Direction.forward, label: "Redo", keys: "mod+shift+z" },
]

const wide_layout = [
  Pane { label: "Rulebook", size: 400, least: 340, most: 640, collapses: true },
  Pane { label: "Workspace", least: 480 },
]

const narrow_layout = [Pane { label: "Workspace" }]

live has_room = viewport.width >= 1180
var is_wide = @has_room
var pane_sizes = List<Int>()

// What was beside the rules when the window was last wide.
var beside_rules = Screen.replay

live screens = Screen.all.filter(screen => screen != :rules or not @is_wide)
live shown = if @screens.has(navigation.screen) { navigation.screen } else { @beside_rules }

// A field that's hidden loses the focus, and perhaps its text. So the layout changes only here,
// along with whatever keeps a rule that's being typed in sight.
task follow_width {
  restart on @has_room

  if @is_wide and not @has_room {
    @beside_rules = @shown
    @pane_sizes = []  // The rulebook may have been shut.
    if Window.find(".rulebook input", "").any(((_, has_focus)) => has_focus) {
      navigation.show(:rules)
    }
  }

  @is_wide = @has_room
}

view Page() {
  var listener = shortcuts.Listener()

  fn press(key: KeyEvent) { desk.step(@listener.press(key, commands) else return) }

  <div class="app" on.keydown={press(event)}>
    <TopBar/>
    <Panes panes={if @is_wide { wide_layout } else { narrow_layout }} sizes={edit @pane_sizes}>
      view pane(index) {
        if index == 0 { <FirstPane/> } else { <Workspace/> }
      }
    </Panes>
    <OpenForm/>
    <toasts.ToastList/>
    <tooltips.Tooltips/>
  </div>
}

// The rulebook is drawn here in either layout, so that its fields outlast a change between them.
view FirstPane() {
  <div class="first-pane" class.rules-screen={@shown == :rules}>
    if not @is_wide { <Workspace/> }
    <Rulebook hidden={not @is_wide and @shown != :rules}/>
  </div>
}

view TopBar() {
  <header class="top-bar">
    <h1><Icon name={icons.timer}/>"Deadline Clock"</h1>
    if @is_wide {
      <p class="muted">"Was the reply late? See which minutes counted."</p>
    }
    <div class="row tools">
      <PresentButton/>
      <button
        class="ghost icon"
        aria-label="Undo"
        data-tip="Undo"
        disabled={not desk.can_undo}
        on.click={desk.step(:back)}
      >
        <Icon name={icons.undo_2}/>
      </button>
      <button
        class="ghost icon"
        aria-label="Redo"
        data-tip="Redo"
        disabled={not desk.can_redo}
        on.click={desk.step(:forward)}
      >
        <Icon name={icons.redo_2}/>
      </button>
      <FileMenu/>
      <button aria-label="New ticket" on.click={forms.open(:new_ticket(desk.book.blank_ticket()))}>
        <Icon name={icons.plus}/><span class="wide-only">"New ticket"</span>
      </button>
    </div>
  </header>
}

view Workspace() {
  <main id="workspace" class="workspace">
    if desk.is_unreadable {
      <p class="alert warning" role="alert">
        "Your saved work couldn't be read, so this is the sample. "
        "The File menu offers your work as a download, now or later."
      </p>
    }
    if desk.is_cut_off {
      <p class="alert warning" role="alert">
        "This tab couldn't save, and another has saved since. So as not to erase that, "
        "nothing more is saved here, and earlier changes can't be undone. "
        "To keep this tab's work, download a backup from the File menu. Then reload."
      </p>
    }
    <tabs.Tabs
      id="screens"
      aria-label="Screens"
      items={@screens}
      selected={@shown}
      on.select={navigation.show(value)}
    >
      view label(screen) {
        match screen {
          :replay => "Replay"
          :tickets => "All tickets ({desk.reviews.size})"
          :rules => "Rules"
        }
      }
    </tabs.Tabs>
    <tabs.Panel
      id="screens"
      class="screen"
      aria-owns={if @shown == :rules { "rulebook" } else { none }}
    >
      match @shown {
        :rules => {}  // The rulebook comes next, in FirstPane.
        :tickets => <TicketList/>
        :replay => if navigation.chosen is some(review) {
          <ReplayPage review={review}/>
        } else {
          <p class="empty">
            "There's no ticket to replay. Add one, or import some from the File menu."
          </p>
        }
      }
    </tabs.Panel>
  </main>
}
