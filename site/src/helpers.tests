// What the page tests share. The page opens at noon, with four panels of 18 V and 10 A in series.
// Their corners are at (4, 3), (14, 3), (4, 11) and (14, 11), and medium shade leaves a chain 4 A.
import test_tabs { BrowserTab, css }

// The watts on each panel's tag.
pub fn panel_watts(tab: BrowserTab) -> List<Int> {
  tab.texts(css(".tag")).map(tag => tag.words().list()[2].to_int() else panic("a tag has watts"))
}

pub fn text_of(tab: BrowserTab, selector: Str) -> Text { tab.texts(css(selector)).join(" | ") }

pub fn enter(tab: BrowserTab, field: Str, text: Str) {
  tab.type(field, text)
  tab.press("enter")
}
