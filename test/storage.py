#!/usr/bin/env python3
"""Opens the built page in a browser whose storage is slow, or refuses it."""
import json, re, sys

sys.dont_write_bytecode = True
from chromium import Browser, Tab

# The browser refuses whichever calls are named in the tab's session.
PRELUDE = """
for (const [owner, names] of [
  [IDBFactory, ['open']],
  [IDBObjectStore, ['get', 'getAll', 'getAllKeys', 'openCursor', 'put', 'add', 'delete']],
]) {
  for (const name of names) {
    const real = owner.prototype[name]
    owner.prototype[name] = function (...given) {
      if (sessionStorage.refused?.split(' ').includes(name)) throw new DOMException('No.', 'UnknownError')
      return real.apply(this, given)
    }
  }
}
"""
OPENING = "open"
READS = "get getAll getAllKeys openCursor"
WRITES = "put add delete"
UNREAD = "The saved drives couldn't be read"


def refuse(tab, calls):
    tab.run(f"sessionStorage.refused = '{calls}'")


def backup(count):
    """Drives of an hour, one a day, back from June 1, 2026."""
    town = {"name": "New York, NY", "latitude": 40.71, "longitude": -74.01, "zone": "America/New_York"}
    starts = [(20605 - day) * 1440 + 14 * 60 for day in range(count)]
    drives = [
        {
            "id": str(at),
            "start": {"at": at, "offset": -240},
            "end": {"at": at + 60, "offset": -240},
            "place": town,
            "met": ["side_streets", "dry", "light_traffic"],
            "supervisor": "Mom",
        }
        for at in starts
    ]
    return json.dumps({"profile": {"learner": "Maya", "home": town, "required": {}}, "drives": drives})


def start_log(tab, count):
    tab.visit()
    tab.choose_file(backup(count))
    tab.wait_for(f"Added {count:,} drives")


def total(tab):
    tab.visit()
    return tab.run("document.querySelector('.earned').innerText")


def fill_drive(tab, date):
    tab.click("Log a drive")
    tab.wait_for("Save drive")
    for label, text in [("Date", date), ("Start", "10:00"), ("End", "11:00"), ("Supervisor", "Dad")]:
        tab.type_in_dialog(label, text)
    tab.click("Highway")


def expect_only_the_warning(tab):
    """Nothing is shown or offered but the warning, and what needs no drives."""
    assert UNREAD in tab.text() and "Reload" in tab.text(), tab.text()
    assert not re.search(r"\d+ (h|min|drives?|not met)\b|\d:\d\d|Next drive", tab.text()), tab.text()
    assert not tab.run("document.querySelectorAll('table, input[type=file]:enabled').length")
    harmless = {"Locate me", "Save settings", "Start the log", "Look around a sample log"}
    assert set(tab.buttons()) <= harmless, tab.buttons()


def test_a_log_that_cannot_be_read_does_not_look_empty(browser):
    tab = Tab(browser, PRELUDE)
    start_log(tab, 3)
    refuse(tab, OPENING)
    tab.visit()
    assert UNREAD in tab.text() and "50 h to go" not in tab.text(), tab.text()
    tab.visit("settings")
    assert "Download a backup" not in tab.buttons(), tab.buttons()

    refuse(tab, "")
    assert total(tab) == "3 h" and UNREAD not in tab.text(), tab.text()


def test_no_screen_uses_drives_that_were_not_read(browser):
    tab = Tab(browser, PRELUDE)
    start_log(tab, 3)
    screens = tab.run("[...document.querySelectorAll('nav a')].map(it => it.search.split('=')[1])")
    assert len(screens) >= 5
    for calls in [OPENING, READS]:
        refuse(tab, calls)
        for screen in screens:
            tab.visit(screen)
            expect_only_the_warning(tab)


def test_the_first_screen_warns_too_and_the_sample_still_works(browser):
    tab = Tab(browser, PRELUDE)
    tab.visit()
    refuse(tab, OPENING)
    tab.visit()
    expect_only_the_warning(tab)

    tab.click("Look around a sample log")
    tab.wait_for("25 h 5 min")
    fill_drive(tab, "2020-06-01")
    tab.click("Save drive")
    tab.wait_for("26 h 5 min")
    tab.click("Start your own log")
    tab.wait_for(UNREAD)


def test_a_read_that_is_refused_later_stops_an_open_form(browser):
    tab, other = Tab(browser, PRELUDE), Tab(browser, PRELUDE)
    start_log(tab, 3)
    fill_drive(tab, "2026-06-02")
    refuse(tab, READS)
    other.visit()
    fill_drive(other, "2026-06-03")
    other.click("Save drive")
    tab.wait_for(UNREAD)
    assert "Cancel" in tab.buttons() and "Save drive" not in tab.buttons(), tab.buttons()


def test_a_thousand_drives_are_stored_by_the_time_that_the_page_says_so(browser):
    tab = Tab(browser, PRELUDE)
    start_log(tab, 1000)
    assert total(tab) == "1000 h", tab.text()


def test_refused_writes_are_not_called_saved_or_deleted(browser):
    tab = Tab(browser, PRELUDE)
    start_log(tab, 3)
    tab.visit("drives")
    refuse(tab, WRITES)
    fill_drive(tab, "2026-06-02")
    tab.click("Save drive")
    tab.wait_for("couldn't be saved")
    tab.run("document.querySelector('[aria-label^=\"Delete Jun 1\"]').click()")
    tab.wait_for("may be back after a reload")
    assert "Saved a drive" not in tab.text() and "Deleted" not in tab.text(), tab.text()
    assert total(tab) == "3 h", tab.text()


for name, test in list(globals().items()):
    if name.startswith("test_"):
        print(name, flush=True)
        with Browser() as browser:
            test(browser)
