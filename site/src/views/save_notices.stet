// The notices that stay until she dismisses them. They take up room in the page, where one that
// floated over it could cover the buttons.
import notices { Notices }
import ../recovery { Notice }

table words_for(notice: Notice) -> Str {
  :fresh_start        => "Your saved practice couldn’t be read, so this is a fresh start."
  :backup_used        => "Your saved practice couldn’t be read, so its backup was used."
  :backup_unavailable =>
    "Your backup couldn’t be opened. If your latest steps are missing, reload before you go on."
}

// Stet's own, such as that a save failed. They come up while she marks, so they go in the header,
// where they don't move the figures.
pub view StetNotices() {
  task bring_into_view {
    run while not notices.all.is_empty()

    await next_draw()
    Window.scroll_into_view("stet-notices")
  }

  <div id="stet-notices"><Notices/><Notices status/></div>
}

pub view SaveNotices() {
  for notice in recovery.notices {
    <LastingNotice on.dismiss={recovery.dismiss(notice)}>{words_for(notice)}</LastingNotice>
  }
}

view LastingNotice(children: view(), on.dismiss) {
  // The button is about to go, so the focus goes to the wall.
  fn dismiss() {
    on.dismiss()
    Window.focus("wall-title")
  }

  <div class="alert warning lasting">
    <p role="alert">children()</p>
    <button class="small" on.click={dismiss()}>"Dismiss"</button>
  </div>
}
