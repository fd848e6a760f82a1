// Says what became of a save that couldn't be read.
import ../session

pub view SaveNotices() {
  if session.has_unread_save {
    <LastingNotice on.dismiss={session.accept_fresh_start()}>
      "Your saved practice couldn’t be read, so this is a fresh start."
    </LastingNotice>
  }
  if session.has_used_backup {
    <LastingNotice on.dismiss={session.accept_backup()}>
      "Your saved practice couldn’t be read, so its backup was used."
    </LastingNotice>
  }
}

view LastingNotice(children: view(), on.dismiss) {
  // The button is about to go, so the focus goes to the wall.
  fn dismiss() {
    on.dismiss()
    Window.focus("wall-title")
  }

  <div class="alert warning lasting">
    <p role="alert">children()</p>
    <button class="small" on.click={dismiss()}>"Dismiss"</button>
  </div>
}
