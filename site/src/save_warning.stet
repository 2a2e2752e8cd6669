// Says that something on the screen isn't saved, for as long as that's so.
import browser
import ./drafts { Trouble }
import ./saves

// This goes in the picture's frame, just before any caption.
pub view WarningInSky() {
  var is_sky_out_of_sight = false

  fn follow_scrolling(sky_top: HTMLElement) {
    measure(sky_top)
    window.on_scroll(_ => measure(sky_top))
    window.on_resize(_ => measure(sky_top))
  }

  fn measure(sky_top: HTMLElement) {
    @is_sky_out_of_sight = sky_top.get_bounding_client_rect().top < 0.0
  }

  if saves.trouble is some(trouble) {
    <div class="sky-top" on.mount={follow_scrolling(element)}>
      <Warning trouble={trouble} is_at_foot={@is_sky_out_of_sight}/>
    </div>
  }
}

// This goes in a dialog that would hide the one in the sky.
pub view WarningAtFoot() {
  if saves.trouble is some(trouble) { <Warning trouble={trouble} is_at_foot={true}/> }
}

view Warning(trouble: Trouble, is_at_foot: Bool) {
  <div class="save-warning" class.at-foot={is_at_foot}><p role="alert">{trouble.warning}</p></div>
}
