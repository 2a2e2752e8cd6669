// The dialog that asks for the words with which a player's own round starts.
import widgets/dialog
import ./friendly
import ./game
import ./setting

pub view StartingWords(on.close) {
  var typed = game.fixture.start.spelled(" ")
  var problem = ""

  fn set_off() {
    start = friendly.typed_start(@typed) catch refusal {
      @problem = refusal.reason()
      return
    }

    setting.begin(start)
    on.close()
  }

  <dialog.Dialog aria-label="Set a round" on.close={on.close()}>
    <h2>"Set a round"</h2>
    <form on.submit={set_off()}>
      <label>
        "Starting words"
        <input
          autofocus
          autocomplete="off"
          autocapitalize="characters"
          spellcheck="false"
          aria-invalid={@problem != ""}
          value={edit @typed}
        />
        <small>"Three or four from the word list. You'll then walk them to their orders."</small>
      </label>
      if @problem != "" { <p class="alert warning" role="alert">{@problem}</p> }
      <footer>
        <button type="button" class="ghost" on.click={on.close()}>"Cancel"</button>
        <button class="primary">"Set off"</button>
      </footer>
    </form>
  </dialog.Dialog>
}
