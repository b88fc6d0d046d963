import test_tabs { BrowserTab, css, open_tab, role }
import ../family {
  download, fill_first_form, log_drive, log_on, open, open_page, start_log, total, two_tabs,
  while_refused,
}
import ../rules/drive_draft { Problem }

with test_tabs

test "a new log needs a name, a town and some hours" {
  tab = open_page()
  tab.click("Start the log")
  expect tab.is_visible("Enter the learner's name.")
  tab.type("Learner's name", "Maya")
  tab.type("Home town", "Portland")
  expect tab.is_visible("Pick a home town from the list, so that the log knows when it gets dark.")
  tab.click(role(:option, "Portland, OR"))
  tab.type("Total hours", "")
  tab.click("Start the log")
  expect tab.is_visible("Enter the total hours that the license needs.")
}

test "a refused location says what to do instead" {
  tab = open_page()
  tab.set_allowed(:geolocation, false)
  tab.click("Locate me")
  expect tab.is_visible("The browser didn't give a location. Type a city instead.")
}

test "settings outlast a reload, and a cap that's out of range isn't saved" {
  tab = start_log(cap: "90")
  tab.click("Settings")
  tab.type("Night hours", "15")
  tab.click("Save settings")
  tab.type("Daily cap, in minutes", "-5")
  tab.click("Save settings")
  tab.reload()
  expect tab.value("Home town") == "New York, NY" and tab.value("Night hours") == "15"
  expect tab.value("Daily cap, in minutes") == "90"
}

test "a new home town divides the old drives again only if the family says so" {
  set_time_limit(120s)
  (answer, night) = each(("Leave as logged", "43 min"), ("Move", "53 min"))
  tab = start_log()
  log_drive(tab, 21, "16:00", "17:15")
  tab.click("Settings")

  // The sun sets there at 4:22 PM, by a clock that's an hour behind New York's.
  tab.type("Home town", "Chicago")
  tab.click("Save settings")
  expect tab.is_visible("Move 1 drive from New York, NY to Chicago, IL?")
  tab.click(answer)
  tab.click("Progress")
  expect tab.texts(css(".goal-night .earned")) == [night]
}

// It's noon in New York, and 11 AM in Chicago.
test "a drive isn't moved to a town where it hasn't ended yet" {
  tab = start_log()
  log_drive(tab, 23, "11:00", "11:30")
  tab.click("Settings")
  tab.type("Home town", "Chicago")
  tab.click("Save settings")
  tab.click("Move")
  expect tab.is_visible("The drive of Dec 23, 11:00 AM wasn't moved. {Problem.in_future.message}")
  tab.click("Drives")
  tab.click("Edit Dec 23, 11:00 AM")
  expect tab.value("Near") == "New York, NY"
}

test "a tab that was left on Settings doesn't undo a cap that another has set" {
  first = start_log()
  first.click("Settings")
  second = open_tab("/?screen=settings")
  second.type("Daily cap, in minutes", "60")
  second.click("Save settings")
  first.type("Permit number", "X1")
  first.click("Save settings")
  second.reload()
  expect second.value("Daily cap, in minutes") == "60" and second.value("Permit number") == "X1"
}

// Each field, with a value that a new log doesn't have.
const changes: List<(Text, Text)> = [
  ("Learner's name", "Zoe"),
  ("Permit number", "X1"),
  ("Home town", "Boston, MA"),
  ("Total hours", "60"),
  ("Daylight hours", "30"),
  ("Night hours", "15"),
  ("Bad weather hours", "5"),
  ("Night lasts", "hour"),
  ("Daily cap, in minutes", "90"),
  ("Finish by", "2028-06-01"),
]

test "two tabs that change different settings at the same time keep them all" {
  set_time_limit(120s)
  half = each(0, 1)
  first = start_log()
  first.click("Settings")
  second = open_tab("/?screen=settings")
  expect first.count(css("form input, form select")) == changes.size
  for i, (field, value) in changes {
    tab = if i % 2 == half { first } else { second }
    tab.type(field, value)
  }

  second.click("Save settings")
  first.click("Save settings")
  third = open_tab("/?screen=settings")
  for tab in [first, second, third] { expect values(tab) == changes }
}

fn save(tab: BrowserTab, fields: [(Text, Text)]) {
  for (field, value) in fields { tab.type(field, value) }
  tab.click("Save settings")
}

test "a save that failed doesn't later wipe out what another tab has saved" {
  set_time_limit(5m)
  is_backup_opened = each(false, true)
  (tab, other) = two_tabs()
  backup = download(tab)
  other.click("Settings")
  while_refused(tab, () => save(tab, [("Total hours", "70")]))
  save(other, [("Permit number", "P1"), ("Daily cap, in minutes", "30")])
  if is_backup_opened { open(tab, backup) } else { save(tab, []) }
  for _ in 0..2 {
    for it in [tab, other] {
      expect total(it) == "30 min" and not it.is_visible(css(".unstored"))
      it.click("Settings")
      expect ["Total hours", "Permit number", "Daily cap, in minutes"].map(field => it.value(field))
        == ["70", "P1", "30"]
      it.reload()
    }
  }
}

fn values(tab: BrowserTab) -> List<(Text, Text)> {
  changes.map(((field, _)) => (field, tab.value(field)))
}

// A backup from before the learner was renamed raises that question first.
fn open_despite_the_name(tab: BrowserTab, backup: Str) {
  open(tab, backup)
  if tab.is_visible("Add them") { tab.click("Add them") }
}

test "after a failed save, each field follows other tabs unless it was changed in this one" {
  set_time_limit(5m)
  (half, is_backup_opened) = (each(0, 1), each(false, true))
  (first, second) = two_tabs(days: 0)
  oldest = download(first)
  second.click("Settings")
  own = changes.chunks(2).map(pair => pair[half])
  theirs = changes.filter(it => not own.has(it))
  while_refused(first, () => save(first, own))
  rescued = download(first)
  save(second, theirs[..2])
  while_refused(first, () => save(first, []))
  save(
    second,
    theirs[2..] + [if half == 0 { ("Daylight hours", "1") } else { ("Total hours", "99") }],
  )
  expect values(first) == changes

  seconds = download(second)
  if is_backup_opened {
    open_despite_the_name(first, oldest)
    expect first.is_visible("That backup has nothing new.")
  } else {
    save(first, [])
  }

  second.reload()
  expect values(first) == changes and values(second) == changes

  // The result is made from both tabs' changes, so no backup from along the way disagrees with it.
  stored = log_on(first)
  for backup in [rescued, seconds] {
    first.reload()
    open_despite_the_name(first, backup)
    expect first.is_visible("That backup has nothing new.") and log_on(first) == stored
  }
}

test "a tab that missed another's save still alters only its own fields" {
  set_time_limit(120s)
  tab = start_log()
  tab.click("Settings")
  stored = tab.stored(:unsent, "profile") else panic("no settings")
  tab.store(:unsent, "profile", stored.replace(`"permit":""`, `"permit":"P1"`), is_heard: false)
  save(tab, [("Total hours", "70")])
  tab.reload()
  expect tab.value("Permit number") == "P1" and tab.value("Total hours") == "70"
}

test "a log that couldn't be started takes in the settings that another tab starts it with" {
  set_time_limit(120s)
  (tab, other) = (open_page(), open_tab("/"))
  fill_first_form(tab, fields: [("Total hours", "70")])
  fill_first_form(other, fields: [("Permit number", "P1")])
  while_refused(tab, () => tab.click("Start the log"))
  other.click("Start the log")
  for it in [tab, other] { it.click("Settings") }
  save(tab, [])
  expect other.value("Permit number") == "P1" and other.value("Total hours") == "70"
}

test "a link doesn't throw away settings that haven't been saved" {
  tab = start_log()
  tab.click("Settings")
  tab.type("Daily cap, in minutes", "60")
  tab.click("Print")
  expect tab.browser_messages() == ["Leave without saving the settings?"]
  expect tab.value("Daily cap, in minutes") == "60"
}

test "the form lines up with the Backups panel" {
  set_time_limit(120s)
  tab = start_log()
  tab.click("Settings")
  for width in [360, 800, 1600] {
    tab.resize(width, 900)
    (form, backups) = (tab.bounding_box(css("form")), tab.bounding_box(css("section.panel")))
    expect (form.x, form.width) == (backups.x, backups.width)
  }
}

test "Settings says that the town is never sent to a server" {
  tab = start_log()
  tab.click("Settings")
  expect tab.is_visible(
    "The town gives the times of sunrise and sunset, and is never sent to a server."
  )
}
