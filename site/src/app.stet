import icons { Icon }
import widgets/dialog
import widgets/toasts
import widgets/tooltips
import ./navigation
import ./views/paste { Paste }
import ./views/workbench { Workbench }
import ./workspace

view Page() {
  var is_pasting = not workspace.is_ready

  // Another tab may empty an inventory, which leaves nothing to merge.
  task return_to_pasting {
    run while not workspace.is_ready

    @is_pasting = true
    navigation.close_file()
  }

  fn show_merge() {
    @is_pasting = false
    Window.scroll_to("top")
  }

  <div class="page">
    <header id="top">
      <span class="name">
        <span class="logo" aria-hidden="true"><i class="side-a"></i><i class="side-b"></i></span>
        "Two Crawls, One Site"
      </span>
      if not @is_pasting {
        <UndoButtons/>
        <button class="ghost" on.click={@is_pasting = true}>
          <Icon name={icons.pencil}/>"Inventories"
        </button>
      }
    </header>
    <main>
      if workspace.has_save_failed {
        <p class="alert warning" role="alert">
          "This browser couldn't save your work, so download the result before you close the page."
        </p>
      }
      if @is_pasting { <Paste on.done={show_merge()}/> } else { <Workbench/> }
    </main>
    <dialog.ConfirmDialog/>
    <toasts.ToastList/>
    <tooltips.Tooltips delay={80ms}/>
  </div>
}

view UndoButtons() {
  <button
    class="ghost icon"
    aria-label="Undo"
    data-tip="Undo"
    disabled={not workspace.can_undo}
    on.click={workspace.undo_decision()}
  >
    <Icon name={icons.undo_2}/>
  </button>
  <button
    class="ghost icon"
    aria-label="Redo"
    data-tip="Redo"
    disabled={not workspace.can_redo}
    on.click={workspace.redo_decision()}
  >
    <Icon name={icons.redo_2}/>
  </button>
}
