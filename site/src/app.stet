// The page's frame, which shows either the two inventories or their merge.
import icons { Icon }
import widgets/dialog
import widgets/shortcuts
import widgets/toasts
import widgets/tooltips
import ./navigation
import ./rules/decisions { Decisions }
import ./rules/report
import ./rules/verdicts { Verdicts }
import ./views/paste { Paste }
import ./views/result as results
import ./views/workbench { Workbench }
import ./workspace

// No button gives a verdict except by the two steps that are proved.
claim never uses Verdicts.set except [Decisions.pass_verdict, Decisions.forget_verdict]

// Nothing is downloaded but the two sheets that are proved, each under its own name.
claim never uses Files.download except [results.download]

claim before results.download(name, sheet) {
  (name == "merged.csv" and any report.merged_csv(_, _) returned text { text == sheet })
    or (name == "holes.csv" and any report.holes_csv(_, _) returned text { text == sheet })
}

type Step = undo | redo

const commands = [
  shortcuts.Command { id: Step.undo, label: "Undo", keys: "mod+z" },
  shortcuts.Command { id: Step.redo, label: "Redo", keys: "mod+shift+z" },
]

view Page() {
  var listener = shortcuts.Listener()
  var is_pasting = not workspace.is_ready

  // Another tab may empty an inventory, which leaves nothing to merge.
  task return_to_pasting {
    run while not workspace.is_ready

    @is_pasting = true
    navigation.close_file()
  }

  fn show_merge() {
    @is_pasting = false
    navigation.show(:compare)
    Window.scroll_to("top")
  }

  // A decision that was undone behind the inventories would change the merge unseen.
  fn hear(key: KeyEvent) {
    if @is_pasting { return }
    step = @listener.press(key, commands) else return
    match step {
      :undo => workspace.undo_decision()
      :redo => workspace.redo_decision()
    }
  }

  <div class="page" role="presentation" on.keydown={hear(event)}>
    <header id="top">
      <span class="name">
        <span class="logo" aria-hidden="true"><i class="side-a"></i><i class="side-b"></i></span>
        "Two Crawls, One Site"
      </span>
      if not @is_pasting {
        <UndoButtons/>
        <button class="ghost" aria-label="Inventories" on.click={@is_pasting = true}>
          <Icon name={icons.pencil}/><span class="wide-only">"Inventories"</span>
        </button>
      }
    </header>
    <main>
      if workspace.has_save_failed {
        <p class="alert warning" role="alert">
          "This browser couldn't save your work, so download the result before you close the page."
        </p>
      }
      if @is_pasting { <Paste on.done={show_merge()}/> } else { <Workbench/> }
    </main>
    <dialog.ConfirmDialog/>
    <toasts.ToastList/>
    <tooltips.Tooltips delay={80ms}/>
  </div>
}

view UndoButtons() {
  <button
    class="ghost icon"
    aria-label="Undo"
    data-tip="Undo"
    disabled={not workspace.can_undo}
    on.click={workspace.undo_decision()}
  >
    <Icon name={icons.undo_2}/>
  </button>
  <button
    class="ghost icon"
    aria-label="Redo"
    data-tip="Redo"
    disabled={not workspace.can_redo}
    on.click={workspace.redo_decision()}
  >
    <Icon name={icons.redo_2}/>
  </button>
}
