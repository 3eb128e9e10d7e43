import icons { Icon }
import extra/panes { Pane, Panes }
import widgets/shortcuts
import widgets/toasts
import widgets/tooltips
import ./state
import ./views/detail { Detail }
import ./views/drawer { Drawer }
import ./views/export_menu { ExportMenu }
import ./views/guide { Guide }
import ./views/paste_labels { LabelsDialog, open_labels_dialog }

type Action = undo | redo

const commands = [
  shortcuts.Command { id: Action.undo, label: "Undo", keys: "mod+z" },
  shortcuts.Command { id: Action.redo, label: "Redo", keys: "mod+shift+z" },
]

const columns = [
  Pane { label: "Labels and landmarks", size: 390, least: 330 },
  Pane { label: "Specimen", least: 340 },
]

view Page() {
  var listener = shortcuts.Listener()

  <div
    class="app"
    on.keydown={
      if event.in_text_field { return }
      match @listener.press(event, commands) {
        some(:undo) => state.step_back()
        some(:redo) => state.step_forward()
        none => {}
      }
    }
  >
    <TopBar/>
    if state.has_lost_save {
      <p class="alert warning" role="alert">
        "What was saved in this browser can't be read, so this is the sample."
      </p>
    }

    if state.has_unusable_landmarks {
      <p class="alert warning" role="alert">
        "A saved landmark can't be read, and isn't used. Mend it under Landmarks before you export."
      </p>
    }

    <main class="desk">
      <Panes panes={columns}>
        view pane(index) {
          if index == 0 {
            <Drawer/>
          } else if state.selected is some(specimen) {
            <Detail specimen={specimen}/>
          } else {
            <NoLabels/>
          }
        }
      </Panes>
    </main>
    <LabelsDialog/>
    <toasts.ToastList/>
    <tooltips.Tooltips/>
  </div>
}

view TopBar() {
  <header class="top">
    <h1><Icon name={icons.locate_fixed}/>"Specimen Localities"</h1>
    <p>"From the words on an old label to an honest circle."</p>
    <div class="row end">
      <button
        class="ghost icon"
        aria-label="Undo"
        data-tip="Undo"
        disabled={not state.can_undo}
        on.click={state.step_back()}
      >
        <Icon name={icons.undo_2}/>
      </button>
      <button
        class="ghost icon"
        aria-label="Redo"
        data-tip="Redo"
        disabled={not state.can_redo}
        on.click={state.step_forward()}
      >
        <Icon name={icons.redo_2}/>
      </button>
      <Guide/>
      <ExportMenu/>
    </div>
  </header>
}

view NoLabels() {
  <div class="empty no-labels">
    <Icon name={icons.tags}/>
    <h2>"Start with your labels"</h2>
    <p>
      "Paste their wording just as it's written. Then list the places that they mention under Landmarks."
    </p>
    <button on.click={open_labels_dialog()}>"Paste labels"</button>
  </div>
}
