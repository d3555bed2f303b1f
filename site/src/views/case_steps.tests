// The steps by which the page tests give a tab a case, and read back what it has saved.
import json
import test_tabs { BrowserTab, css, open_tab }
import ../rules/case { Case }
import ../sample { sample_case }

pub fn open_with(case: Case, address: Str) -> BrowserTab {
  tab = open_tab(address)
  store_text(tab, json.encode(case))
  tab
}

// The page hears this as another tab's save.
pub fn store_text(tab: BrowserTab, text: Str) { tab.store(:unsent, "case", text) }

pub fn saved_text(tab: BrowserTab) -> Text? { tab.stored(:unsent, "case") }

// Until something is saved, the case is the sample.
pub fn saved_case(tab: BrowserTab) -> Case {
  json.decode<Case>(saved_text(tab) else return sample_case())
}

// The tab has to be on the Case screen.
pub fn choose_file(tab: BrowserTab, text: Str) {
  tab.add_file("case.json", "application/json", text.bytes)
  tab.type(css("input[type=file]"), "case.json")
}
