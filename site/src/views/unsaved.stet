// Says that changes are waiting to be saved. Each one that fails brings it back.
import ../warning

pub view UnsavedWarning() {
  if warning.shows {
    <div class="alert danger" role="alert">
      "Your changes couldn't be saved on this device."
      <button class="small outlined" on.click={warning.dismiss()}>"Dismiss"</button>
    </div>
  }
}
