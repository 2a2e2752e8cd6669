// Opens the link that the page was loaded from.
import browser
import router
import widgets/toasts
import ./game
import ./link

task open_link {
  query = window.location.search.strip_prefix("?") else return
  linked = link.round_in(query) catch refusal {
    warn("That link was refused. {refusal.reason()}")
    forget_link()
    return
  }

  game.visit(linked else return)
  forget_link()
}

// A link is opened once, so that a reload gives the round last played.
fn forget_link() {
  router.replace(Href.on_this_site(window.location.pathname) else "/")
}

// A link may be opened in a tab that isn't looked at for a while, so this waits to be dismissed.
fn warn(notice: Str) { toasts.show(notice, kind: :warning, duration: 0s) }
