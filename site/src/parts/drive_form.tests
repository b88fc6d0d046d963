import test_tabs { BrowserTab, css, open_tab, role }
import ../family {
  credits, delete, details, download, edit_june, erase, fill_drive, log_drive, log_june, log_on,
  move_to, phone_from, set_night_rule, start_log, two_tabs, usual_log,
}

with test_tabs

fn preview(tab: BrowserTab) -> List<Text> { tab.texts(css(".preview p")) }

fn refusal(tab: BrowserTab) -> Text {
  tab.click("Save drive")
  tab.texts(css("dialog footer p")).join("")
}

test "the form divides a drive at the town's sunset, whatever the device's zone" {
  tab = start_log()
  fill_drive(tab, 21, "16:00", "17:15")
  expect preview(tab) == ["1 h 15 min = 32 min of daylight + 43 min of night"]
  expect tab.attribute(css(".dark-leg"), "style") == "flex-grow: 43;"
  tab.type("Near", "Miami")
  expect preview(tab) == ["1 h 15 min = 1 h 15 min of daylight + 0 min of night"]
}

test "an end before the start is on the next day" {
  tab = start_log()
  fill_drive(tab, 21, "23:30", "00:10")
  expect preview(tab) == ["40 min = 0 min of daylight + 40 min of night, ending the next day"]
}

test "a drive has its real length on the nights when the clocks change" {
  tab = start_log()
  fill_drive(tab, 21, "01:30", "03:15")
  tab.type("Date", "2027-03-14")
  expect preview(tab) == ["45 min = 0 min of daylight + 45 min of night"]
  tab.type("End", "02:30")
  expect refusal(tab) == Problem.no_such_time.message

  tab.type("Date", "2027-11-07")
  expect preview(tab) == ["1 h = 0 min of daylight + 1 h of night"]
  tab.type("Start", "00:30")
  expect preview(tab) == ["3 h = 0 min of daylight + 3 h of night"]
}

test "the form warns of an overlap and of the cap before saving" {
  tab = start_log(cap: "60")
  log_drive(tab, 21, "09:00", "09:45")
  fill_drive(tab, 21, "09:44", "10:30")
  expect preview(tab)[1..]
    == ["This overlaps the drive of Dec 21, 9:00 AM. Both earn nothing until one is fixed."]
  tab.type("Start", "09:45")
  expect preview(tab)[1..] == ["30 min is over the daily cap, and won't count."]
}

test "each mistake is named, and nothing is saved until they're mended" {
  tab = start_log()
  fill_drive(tab, 23, "", "", picks: [], supervisor: " ")
  expect refusal(tab) == Problem.no_times.message
  tab.type("Start", "11:00")
  for (end, problem) in [
    ("11:00", Problem.no_length),
    ("23:30", :too_long),
    ("12:05", :in_future),
    ("11:30", :no_road),
  ] {
    tab.type("End", end)
    expect refusal(tab) == problem.message
  }

  tab.click("Highway")
  expect refusal(tab) == Problem.no_supervisor.message
  tab.type(role(:field, "Supervisor"), "Dad")
  expect refusal(tab) == "" and tab.is_visible("Saved a drive of 30 min.")
}

test "help is offered for what the drive had, and goes with it" {
  tab = start_log()
  fill_drive(tab, 21, "16:00", "17:00", picks: ["Highway", "Rain", "Help with rain", "Fog", "Rain"])
  expect tab.texts(css(".help button")) == ["Highway", "Darkness", "Rain"]
  expect tab.attribute("Help with rain", "aria-pressed") == "false"
}

test "help with the darkness is offered for even a minute after sunset, whatever the night rule" {
  tab = start_log()
  set_night_rule(tab, :hour)
  fill_drive(tab, 21, "16:00", "16:32")
  expect tab.texts(css(".help button")) == ["Side streets"]
  tab.type("End", "16:33")
  expect tab.texts(css(".help button")) == ["Side streets", "Darkness"]
}

fn first_supervisor(tab: BrowserTab) -> Text {
  tab.click(role(:button, "Log a drive"))
  name = tab.value(role(:field, "Supervisor"))
  tab.click("Cancel")
  name
}

test "a new form starts with the supervisor of the latest drive that isn't deleted" {
  set_time_limit(120s)
  tab = usual_log()
  log_june(tab, 2, supervisor: "Dad")
  log_june(tab, 1)
  expect first_supervisor(tab) == "Dad"
  delete(tab, "Jun 2, 10:00 AM")
  expect first_supervisor(tab) == "Mom"
}

test "a half-filled form asks before it's thrown away" {
  tab = start_log()
  fill_drive(tab, 21, "16:00", "")
  tab.press("escape")
  tab.click("Keep editing")
  expect tab.value("Start") == "16:00"
  tab.click("Cancel")
  tab.click("Discard")
  tab.click("Log a drive")
  expect tab.value("Start") == "" and tab.value("Date") == "2027-12-23"
}

test "a half-typed or far-off year is refused" {
  tab = start_log()
  fill_drive(tab, 21, "23:30", "00:10")

  // The date field itself stops the form while its year is half typed.
  for date in ["0001-01-01", "0202-12-21"] {
    tab.type("Date", date)
    tab.click("Save drive")
    expect tab.count(css("dialog input[type=date]:invalid")) == 1
  }

  for date in ["1969-06-01", "9999-12-31"] {
    tab.type("Date", date)
    expect refusal(tab) == Problem.no_such_time.message
  }
}

const june_1 = "Jun 1, 10:00 AM"

test "a form asks before it replaces another tab's correction" {
  set_time_limit(120s)
  (tab, other) = two_tabs()
  for it in [tab, other] { it.click("Edit {june_1}") }
  other.type("End", "12:00")
  other.click("Help with side streets")
  other.click("Save drive")
  tab.type("Notes", "Good mirrors")
  tab.click("Save drive")
  expect details(other) == [(120, [:side_streets], "")]
  expect tab.is_visible("This drive has been changed since you opened it. Replace that version?")

  tab.click("Keep editing")
  expect tab.value("Notes") == "Good mirrors" and details(other) == [(120, [:side_streets], "")]
  tab.click("Save drive")
  tab.click("Replace")
  expect details(other) == [(60, [], "Good mirrors")] and tab.count(css("dialog")) == 0
}

// Each way to change June 1 while it's logged. None moves its start.
type Newer =
  | corrected
  | moved
  | merged
  | deleted
  | corrected_and_deleted
  | deleted_and_undone
  | erased

fn Newer.make(self, tab: BrowserTab) {
  match self {
    :corrected => edit_june(tab, 1, "End", "12:00")
    :moved => move_to(tab, "Boston")
    :merged => {
      phone = phone_from(download(tab), "phone")
      Newer.corrected.make(phone)
      family.open(tab, download(phone))
      tab.click("Merge")
    }
    :deleted => delete(tab, june_1)
    :corrected_and_deleted => for step in [Newer.corrected, :deleted] { step.make(tab) }
    :deleted_and_undone => {
      delete(tab, june_1)
      tab.click("Undo")
    }
    :erased => {
      delete(tab, june_1)
      erase(tab, june_1)
    }
  }
}

// A yes covers only the version that was asked about.
test "a form replaces no newer version without a yes, however and whenever that was made" {
  set_time_limit(10m)
  (newer, is_during_question) = (each(Newer.all), each(false, true))
  (tab, other) = two_tabs()
  tab.click("Edit {june_1}")
  tab.type("Notes", "Good mirrors")
  if is_during_question {
    edit_june(other, 1, "End", "10:30")
    tab.click("Save drive")
  }

  newer.make(other)
  stored = log_on(other)
  if is_during_question { tab.click("Replace") } else { tab.press_in("Notes", "enter") }
  expect log_on(other) == stored
  if newer == :erased {
    expect tab.is_disabled("Save drive") and not tab.is_visible(role(:button, "Replace"))
    return
  }

  what = if newer is :deleted | :corrected_and_deleted { "deleted" } else { "changed" }
  expect tab.is_visible("This drive has been {what} since you opened it. Replace that version?")
  tab.click("Replace")
  expect details(other) == [(60, [], "Good mirrors")]
}

test "an unaltered form changes nothing and asks nothing, whatever has happened to its drive" {
  set_time_limit(5m)
  newer = each(Newer.corrected, Newer.deleted, Newer.deleted_and_undone)
  (tab, other) = two_tabs()
  tab.click("Edit {june_1}")
  newer.make(other)
  stored = log_on(other)
  tab.click("Save drive")
  expect tab.count(css("dialog")) == 0 and log_on(other) == stored
}

test "a form asks nothing if its drive was only saved unaltered, or another was changed" {
  set_time_limit(120s)
  (tab, other) = two_tabs(days: 2)
  tab.click("Edit {june_1}")
  edit_june(other, 1, "End", "11:00")
  edit_june(other, 2, "End", "12:00")
  tab.type("Notes", "Good mirrors")
  tab.click("Save drive")
  expect details(other) == [(60, [], "Good mirrors"), (120, [], "")]
}

test "saving a drive unaltered doesn't undo another tab's correction" {
  tab = start_log()
  log_drive(tab, 21, "10:00", "10:30")
  other = open_tab("/?screen=drives")
  tab.click("Drives")
  for each_tab in [tab, other] { each_tab.click("Edit Dec 21, 10:00 AM") }
  other.type("End", "10:20")
  other.click("Save drive")
  tab.click("Save drive")
  expect credits(tab) == ["0:20"] and tab.count(role(:dialog)) == 0
}
