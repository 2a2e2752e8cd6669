import test_tabs { BrowserTab, css }
import ./field { Camel, Crossing }

// Each camel is written as (caravan, place).
pub fn between(first: (Int, Int), second: (Int, Int)) -> Crossing {
  Crossing {
    first: Camel { caravan: first.0, place: first.1 },
    second: Camel { caravan: second.0, place: second.1 },
  }
}

// The letters that are drawn on the camels, as words.
pub fn slabs(tab: BrowserTab) -> Text {
  tab.texts(css(".slab")).chunks(4).map(letters => letters.join("")).join(" ")
}
