import json
import test_tabs { css, open_tab }
import ./rules/helpers { working_studio }
import ./views/pages { count_shelf, saved_diary }

shared type FakeBrowser { is_granted: Bool }

FakeBrowser is LastingStorage {
  fn request(self) -> LastingStorage.request {
    if @is_granted { :granted } else { :refused }
  }
}

test "lasting storage is asked for at a start and at a restore, and either answer will do"
    with test_tabs, LastingStorage = FakeBrowser { is_granted: each(true, false) } {
  tab = open_tab("/count")
  count_shelf(tab, "Violet", "4")
  tab.click("Start my own diary")
  expect LastingStorage.request.calls.size == 0
  tab.click("Start")
  expect LastingStorage.request.calls.size == 1 and not saved_diary(tab).is_example

  tab.add_file("backup.json", "application/json", json.encode(working_studio()).bytes)
  tab.type(css("input[type=file]"), "backup.json")
  tab.click("Replace")
  expect LastingStorage.request.calls.size == 2 and saved_diary(tab) == working_studio()
  expect tab.count(css(".alert")) == 0
}
