import codec
import sha256
import test_tabs { css, open_tab }
import ./helpers { cross_to, open_round, pick, remark, score, slabs }

test "every word is four capitals, and the list is in order with no repeats" {
  for i, word in all() {
    expect word.size == 4 and word.bytes.all(letter => letter is 'A'..='Z')
    expect i == 0 or all()[i - 1] < word
  }
}

test "the list has all of the file's words, and no others" {
  expect all().join(" ") == file.utf8_lossy().trim().replace("\n", " ")
}

test "every word on the list is found" {
  expect all().size > 1900
  for word in all() { expect is_listed(word) }
}

test "the list is its first edition, word for word, and the fourteen that joined it" {
  expect codec.hex(sha256.sha256(first_edition.join(" ")))
    == "57961b3228c9d396a637d42738f791b865aa7f68fc3bb12eed0d3af4f56eacbb"
  expect all().filter(word => not first_edition.has(word)).join(" ")
    == "BOOR BOTS COOT DOFF HOCK LIDO MIKE SATE TAMP TONG TORT VAMP WADI WEND"
}

expect is_listed(each("SALT", "MOLE", "MALT", "SOLE", "ABLE", "ZOOS"))
expect not is_listed(each("", "SAL", "SALTS", "OALT", "salt"))

test "a newcomer counts for the marks, the preview, a crossing, a reload and the guide"
    with test_tabs {
  tab = open_tab("/")
  open_round(tab, 7)
  cross_to(tab, "NOSE BEAD MOOR HILL")
  pick(tab, (1, 0))
  expect tab.count(css(".handle .pointer")) == 2
  expect tab.count(css("#camel-2-0 .pointer, #camel-3-0 .pointer")) == 2
  pick(tab, (2, 0))
  expect tab.texts(css(".preview")) == ["BEAD → MEAD ✓ on the list", "MOOR → BOOR ✓ on the list"]
  tab.click("Cross")
  tab.reload()
  expect slabs(tab) == "NOSE MEAD BOOR HILL" and score(tab) == ["2", "3"]
  tab.click("Ask the guide")
  expect remark(tab).contains("the market is 3 crossings away")
}

test "a crossing that makes a newcomer can be undone" with test_tabs {
  tab = open_tab("/")
  open_round(tab, 6)
  for words in ["MOOS WENT RIDE", "MOOS WEND RITE"] { cross_to(tab, words) }
  tab.click("Undo")
  expect slabs(tab) == "MOOS WENT RIDE"
}

test "a crossing that makes a word that didn't join the list is still refused" with test_tabs {
  tab = open_tab("/")
  for camel in [(0, 0), (2, 0)] { pick(tab, camel) }
  expect tab.texts(css(".preview"))[0] == "SALT → RALT ✗ not on the list"
  tab.press("c")
  expect tab.is_disabled("Cross") and slabs(tab) == "SALT MOLE ROPE"
}
