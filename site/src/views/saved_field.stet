// A text field that has no button to save it. What's typed is handed to `on.save` at Enter, and
// when the field or the page is left.
pub view SavedField(saved: Str, on.save: Text, ...input) {
  var typed: Text = saved

  task follow_what_is_saved {
    restart on saved

    @typed = saved
  }

  // A field gets no `change` when its tab is reloaded or closed.
  task save_on_leaving_the_page {
    run while @typed != saved
    restart on @typed

    await Window.wait_for(["pagehide", "visibilitychange"])
    await on.save(@typed)
  }

  <input autocomplete="off" value={edit @typed} on.change={on.save(@typed)} .../>
}
