// Says that changes are waiting to be saved. Each one that fails brings it back.
import ../shelf

pub view UnsavedWarning() {
  if shelf.shows_warning {
    <div class="alert danger" role="alert">
      "Your changes couldn't be saved on this device."
      <button class="small outlined" on.click={shelf.dismiss_warning()}>"Dismiss"</button>
    </div>
  }
}
