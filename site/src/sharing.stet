// Opens the link that the page was loaded from, and shares a link to the round in play.
import browser
import icons { Icon }
import router
import widgets/dialog
import widgets/toasts
import ./dunes
import ./game
import ./link
import ./opening { open_keeping_win }
import ./saves

task open_link {
  query = window.location.search.strip_prefix("?") else return
  linked = link.round_in(query) catch refusal {
    warn("That link was refused. {refusal.reason()}")
    forget_link()
    return
  }

  round = linked else return
  open_keeping_win(round)
  if link.crossings_in(query) is some(crossings)
      and not saves.meet_rival(game.entered, round, crossings) {
    warn("The run in that link was dropped, since it isn't a win in this round.")
  }

  forget_link()
}

// A link is opened once, so that a reload gives the round last played.
fn forget_link() {
  router.replace(Href.on_this_site(window.location.pathname) else "/")
}

// A link may be opened in a tab that isn't looked at for a while, so this waits to be dismissed.
fn warn(notice: Str) { toasts.show(notice, kind: :warning, duration: 0s) }

// The clipboard is behind a port of the page's own, so that a test can have it refuse.
pub port Copier {
  copy_text(text: Str) within forever -> copied | refused
}

pub data BrowserCopier {}

pub BrowserCopier is Copier {
  fn copy_text(self, text: Str) -> Copier.copy_text {
    if await Clipboard.write(text) { :copied } else { :refused }
  }
}

pub view Share() {
  // The link, while it's shown because the browser wouldn't copy it.
  var uncopied: Text? = none

  action share() {
    skip if running

    address = "{window.origin}{window.location.pathname}?{link.query_of(game.attempt)}"
    what = if game.is_won { "this round and your run" } else { "this round" }
    if await Copier.copy_text(address) is :copied {
      toasts.show("Copied a link to {what}.", kind: :success)
    } else {
      @uncopied = address
    }
  }

  <button class="ghost small" disabled={not dunes.coverage.can_share} on.click={share()}>
    <Icon name={icons.share_2}/>"Share"
  </button>
  if @uncopied is some(address) {
    <dialog.Dialog aria-label="Share this round" on.close={@uncopied = none}>
      <h2>"Share this round"</h2>
      <label>
        "This browser wouldn't copy the link, so select it and copy it yourself."
        <textarea
          readonly
          autofocus
          spellcheck="false"
          value={address}
          on.mount={element.select()}
        ></textarea>
      </label>
      <footer><button on.click={@uncopied = none}>"Close"</button></footer>
    </dialog.Dialog>
  }
}
