// Helpers for the page tests, whose clock starts on Monday 1 March 2027.
import json
import test_tabs { BrowserTab, open_tab }
import ../rules/diary { Diary }

pub fn open_with(diary: Diary, address: Str = "/") -> BrowserTab {
  tab = open_tab("/nowhere")
  tab.store(:unsent, "paint-shelf", json.encode(diary))
  tab.visit(address)
  tab
}
