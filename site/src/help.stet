// The dialog with the rules, the word list and the keys.
import widgets/dialog
import widgets/shortcuts
import widgets/tabs
import ./keys
import ./words

pub table Topic | title: Str {
  rules         | "Rules"
  words         | "Words"
  keys          | "Keys"
}

pub view Help(first_topic: Topic, on.close) {
  var topic = first_topic

  <dialog.Dialog class="wide-dialog" aria-label="The camel driver's handbook" on.close={on.close()}>
    <header>
      <h2>"The camel driver's handbook"</h2>
      <button class="ghost" on.click={on.close()}>"Close"</button>
    </header>
    <tabs.Tabs
      id="help"
      aria-label="Topics"
      items={Topic.all}
      selected={@topic}
      on.select={@topic = value}
    >
      view label(choice) { {choice.title} }
    </tabs.Tabs>
    <tabs.Panel id="help" class="topic">
      match @topic {
        :rules => <Rules/>
        :words => <WordList/>
        :keys => <shortcuts.Sheet commands={keys.commands()}/>
      }
    </tabs.Panel>
  </dialog.Dialog>
}

view Rules() {
  <ol>
    <li>
      <b>"Fill every order. "</b>
      "Each caravan has to reach market as the word after its arrow in the score strip. A wide screen also shows that on the stall of its color. A letter turns gold when it's in the right place."
    </li>
    <li>
      <b>"Line up two camels. "</b>
      "Click one in each of two caravans, or drag the caravans along their routes. The preview shows what each would become."
    </li>
    <li>
      <b>"Cross. "</b>
      "The two camels exchange letters, so SALT and MOLE, nose to nose, walk on as MALT and SOLE. Both words have to be on the list."
    </li>
    <li>
      <b>"Think like a hitchhiker. "</b>
      "A letter often has to ride with a stranger, and a caravan may have to give up a gold letter for a while."
    </li>
    <li>
      <b>"Match the record, "</b>
      "which is the fewest crossings possible. Do it without the guide for gold. Silver is for coming within two, and bronze for getting there at all. Undo is free. The guide's help belongs to one run, so starting over puts gold back in reach."
    </li>
    <li>
      <b>"Set a round of your own. "</b>
      "Under Rounds, choose Set a round and give three or four words. Walk the caravans to the words that you want, in a record of 1 to 8, and make those the orders. That's a friendly, which is kept under Rounds with its own medal."
    </li>
    <li>
      <b>"Challenge a friend. "</b>
      "Share copies a link to the round, with your run once you've won. Whoever opens it gets that run as their rival, and can watch it after winning. Each round keeps its shortest rival."
    </li>
  </ol>
}

view WordList() {
  var pattern = ""
  live found = words.matching(@pattern)

  <label>
    "Find a word"
    <input type="search" placeholder="S?LT" autocomplete="off" value={edit @pattern}/>
  </label>
  <p class="muted" role="status">
    "{@found.size.with_commas()} of {words.all().size.with_commas()} words. A ? stands for any letter."
  </p>
  <p class="words">
    if @found.is_empty() { "Nothing on the list starts like that." } else { {@found.join(" ")} }
  </p>
}
