// Says why she's back at the start.
import ../session

pub view UnreadNotice() {
  <div class="alert warning unread">
    <p role="alert">"Your saved practice couldn’t be read, so this is a fresh start."</p>
    <button class="small" on.click={dismiss()}>"Dismiss"</button>
  </div>
}

// The button is about to go, so the focus goes to the wall.
fn dismiss() {
  session.accept_fresh_start()
  Window.focus("wall-title")
}
