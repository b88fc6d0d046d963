// Nothing that's out of date replaces a newer version of a drive without asking.
import test_tabs { BrowserTab, css, open_tab }
import ./family { download, drives_in, log_june, usual_log }
import ./rules/conditions { Condition }

with test_tabs

const june_1 = "Jun 1, 10:00 AM"

// Both are on Drives, with an hour on each of June's first days.
fn two_tabs(days: Int = 1) -> (BrowserTab, BrowserTab) {
  tab = usual_log()
  for day in 1..=days { log_june(tab, day) }
  tab.visit("/?screen=drives")
  (tab, open_tab("/?screen=drives"))
}

// The minutes, help and note of each drive that's logged.
fn details(tab: BrowserTab) -> List<(Int, List<Condition>, Text)> {
  drives_in(download(tab)).map(it => (it.length(), it.helped, it.notes))
}

test "a form asks before it replaces another tab's correction" {
  set_time_limit(120s)
  (tab, other) = two_tabs()
  for it in [tab, other] { it.click("Edit {june_1}") }
  other.type("End", "12:00")
  other.click("Help with side streets")
  other.click("Save drive")
  tab.type("Notes", "Good mirrors")
  tab.click("Save drive")
  expect details(other) == [(120, [:side_streets], "")]
  expect tab.is_visible("This drive has been changed since you opened it. Replace that version?")

  tab.click("Keep editing")
  expect tab.value("Notes") == "Good mirrors" and details(other) == [(120, [:side_streets], "")]
  tab.click("Save drive")
  tab.click("Replace")
  expect details(other) == [(60, [], "Good mirrors")] and tab.count(css("dialog")) == 0
}
