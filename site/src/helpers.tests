// Ways for the page tests to play the game and read the page.
import test_tabs { BrowserTab, css }

// The notes on the glasses' tags, from the top shelf down.
pub fn tags(tab: BrowserTab) -> Text { tab.texts(css(".glass text")).join(" ") }

pub fn tally(tab: BrowserTab) -> Text { tab.texts(css(".tally")).join("") }
