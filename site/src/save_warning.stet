// Says that something on the screen isn't saved, for as long as that's so.
import browser
import ./saves

// This goes in the picture's frame, or in a dialog that would hide it there.
pub view SaveWarning() {
  var is_sky_out_of_sight = false

  task follow_scrolling {
    run while saves.trouble is not none

    // A link's save can fail before the page is first drawn.
    await next_draw()
    loop {
      screen = document.query_selector(".screen") else panic("the page always has a picture")
      @is_sky_out_of_sight = screen.get_bounding_client_rect().top < 0.0
      await Window.wait_for(["scroll", "resize"])
    }
  }

  if saves.trouble is some(trouble) {
    <div class="save-warning" class.at-foot={@is_sky_out_of_sight}>
      <p role="alert">{trouble.warning}</p>
    </div>
  }
}
