import test_tabs { BrowserTab, css, role }
import ../family { busy_week, fill_drive, log_drive, set_night_rule, start_log, total }
import ../rules/sun { NightRule }

with test_tabs

test "the squares and the counts follow the drives" {
  tab = busy_week()
  tab.click("Skills")

  // There are 193 in all: 128 with a maneuver, 45 more with a road, and 20 with neither.
  expect tab.texts(css(".legend strong")) == ["20", "5", "168"]
  expect tab.count(css("td .managed")) == 3 and tab.count(css("td .needs_help")) == 4
  expect tab.is_visible("Reversing + daylight: Managed alone")
  expect tab.is_visible("Reversing + rain: Not met yet")
  expect tab.is_visible("Merging + darkness: Needed help")
  tab.click(role(:tab, "Roads"))
  expect tab.is_visible("Side streets + rain: Managed alone")
  expect tab.is_visible("Highway + daylight: Not met yet")
}

test "the grids have every combination once" {
  tab = start_log()
  tab.click("Skills")
  var squares = 0
  for grid in Grid.all {
    tab.click(role(:tab, grid.label))
    squares += tab.count(css("td .unmet"))
  }

  expect squares == combinations.size
}

test "a square offers its drive, or a smaller step, or says that it's too soon" {
  tab = busy_week()
  tab.click("Skills")
  tab.click("Hill start + fog: Not met yet")
  expect tab.is_visible("Hill start + fog is too big a step for one drive. Start with this.")
  expect tab.texts(css(".plan .new")) == ["Hill start"]
  tab.click("Close")
  tab.click("Bay parking + dry: Not met yet")
  expect tab.has_text(css("dialog"), "is more than one step away")
  tab.click("Close")

  tab.click("Reversing + darkness: Not met yet")
  expect tab.texts(css(".plan .tag"))
    == ["Side streets", "Darkness", "Dry", "Light traffic", "Reversing"]
  expect tab.has_text(css(".timing"), "Set out after 4:33 PM")
  tab.click("Log this drive")
  expect tab.attribute("Reversing", "aria-pressed") == "true" and tab.count(css("dialog")) == 1
  tab.type("Start", "05:00")
  tab.type("End", "05:30")
  tab.click("Save drive")
  expect tab.is_visible("Reversing + darkness: Managed alone")
}

test "a square whose two halves are familiar can have its traffic as the one new thing" {
  tab = start_log()
  log_drive(tab, 21, "10:00", "10:30", picks: ["Side streets", "Heavy traffic"])
  log_drive(tab, 22, "20:00", "20:30", picks: ["Main roads", "Heavy traffic"])
  tab.click("Skills")
  tab.click(role(:tab, "Roads"))
  tab.click("Side streets + darkness: Not met yet")
  expect tab.texts(css(".plan .tag")) == ["Side streets", "Darkness", "Dry", "Light traffic"]
  expect tab.texts(css(".plan .new")) == ["Light traffic"]
}

test "a square that's managed isn't said to need practice" {
  tab = busy_week()
  tab.click("Skills")
  tab.click("Reversing + daylight: Managed alone")
  expect tab.texts(css(".plan hgroup p"))
    == ["This has been managed without help, and all of the drive is familiar."]
}

test "where all is familiar, a square's drive says just what its mark does" {
  set_time_limit(120s)
  tab = start_log()
  log_drive(tab, 20, "20:00", "20:30", picks: ["Side streets", "Reversing", "Help with reversing"])
  log_drive(tab, 21, "10:00", "10:30", picks: ["Side streets", "Reversing"])
  log_drive(tab, 22, "10:00", "10:30", picks: ["Side streets", "Rain"])
  tab.click("Skills")
  (other, standing) = each(
    ("daylight", Standing.managed),
    ("darkness", Standing.needs_help),
    ("rain", Standing.unmet),
  )
  tab.click("Reversing + {other}: {standing.label}")
  expect tab.count(css(".plan .new")) == 0
  expect tab.has_text(css(".plan"), "still need practice") == (standing != :managed)
}

// What each of these squares says, in whichever grid it is.
fn marks(tab: BrowserTab, squares: [Str]) -> List<Standing> {
  tab.click("Skills")
  squares.map(square => {
    for grid in Grid.all {
      tab.click(role(:tab, grid.label))
      for standing in Standing.all {
        if tab.is_visible("{square}: {standing.label}") { return standing }
      }
    }

    panic("no such square")
  })
}

fn log_highway(tab: BrowserTab, day: Int) {
  log_drive(tab, day, "10:00", "11:00", picks: ["Highway", "Merging"], month: 6, year: 2026)
}

// She managed the highway on June 1. Both parents logged June 8, and Dad had to help.
fn help_on_an_overlap() -> BrowserTab {
  tab = start_log()
  log_highway(tab, 1)
  log_highway(tab, 8)
  picks = ["Highway", "Merging", "Help with highway"]
  log_drive(tab, 8, "10:05", "11:00", picks: picks, supervisor: "Dad", month: 6, year: 2026)
  tab
}

test "help counts on a drive that both parents logged" {
  set_time_limit(120s)
  tab = help_on_an_overlap()
  expect total(tab) == "1 h"
  expect tab.texts(css(".plan h3")) == ["Highway"]
  expect tab.has_text(css(".plan"), "Help was needed with highway last time.")
  for _ in 0..5 {
    planned = tab.texts(css(".plan .tag"))
    expect not (planned.has("Highway") and planned.has("Lane changes"))
    if tab.is_visible("Another idea") { tab.click("Another idea") }
  }

  expect marks(tab, ["Highway + daylight", "Merging + highway", "Merging + daylight"])
    == [:needs_help, :needs_help, :managed]
}

test "such help lasts until she manages it on an entry that overlaps nothing" {
  set_time_limit(120s)
  tab = help_on_an_overlap()
  log_highway(tab, 15)
  expect marks(tab, ["Highway + daylight"]) == [:managed] and total(tab) == "2 h"
  log_highway(tab, 15)
  expect marks(tab, ["Highway + daylight"]) == [:needs_help] and total(tab) == "1 h"
}

// The sun set at 4:29.
test "a drive after sunset meets darkness, though night hours haven't begun" {
  set_time_limit(120s)
  tab = start_log()
  set_night_rule(tab, :hour)
  fill_drive(tab, 11, "16:45", "17:25", picks: ["Main roads"], year: 2026)
  expect tab.texts(css(".help button")) == ["Main roads", "Darkness"]
  tab.click("Save drive")
  tab.click("Print")
  expect tab.texts(css(".totals .number")) == ["0:40", "0:40", "0:00"]
  for rule in NightRule.all.reversed() {
    set_night_rule(tab, rule)
    expect marks(tab, ["Main roads + darkness", "Main roads + daylight"]) == [:managed, :unmet]
  }
}
