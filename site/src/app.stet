import widgets/dialog
import widgets/toasts
import ./views/paste { Paste }
import ./workspace

view Page() {
  <div class="page">
    <header>
      <span class="name">
        <span class="logo" aria-hidden="true"><i class="side-a"></i><i class="side-b"></i></span>
        "Two Crawls, One Site"
      </span>
    </header>
    <main>
      if workspace.has_save_failed {
        <p class="alert warning" role="alert">
          "This browser couldn't save your work, so download the result before you close the page."
        </p>
      }
      <Paste/>
    </main>
    <dialog.ConfirmDialog/>
    <toasts.ToastList/>
  </div>
}
