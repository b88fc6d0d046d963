#!/usr/bin/env python3
"""Opens the built page in a browser that refuses its storage."""
import json, sys

sys.dont_write_bytecode = True
from chromium import Browser, Tab

# The browser refuses whichever calls are named in the tab's session.
PRELUDE = """
for (const [owner, names] of [
  [IDBFactory, ['open']],
  [IDBObjectStore, ['get', 'getAll', 'getAllKeys', 'openCursor', 'put', 'add', 'delete']],
]) {
  for (const name of names) {
    const real = owner.prototype[name]
    owner.prototype[name] = function (...given) {
      if (sessionStorage.refused?.split(' ').includes(name)) throw new DOMException('No.', 'UnknownError')
      return real.apply(this, given)
    }
  }
}
"""
OPENING = "open"
UNREAD = "The saved drives couldn't be read"


def refuse(tab, calls):
    tab.run(f"sessionStorage.refused = '{calls}'")


def backup(count):
    """Drives of an hour, one a day, back from June 1, 2026."""
    town = {"name": "New York, NY", "latitude": 40.71, "longitude": -74.01, "zone": "America/New_York"}
    starts = [(20605 - day) * 1440 + 14 * 60 for day in range(count)]
    drives = [
        {
            "id": str(at),
            "start": {"at": at, "offset": -240},
            "end": {"at": at + 60, "offset": -240},
            "place": town,
            "met": ["side_streets", "dry", "light_traffic"],
            "supervisor": "Mom",
        }
        for at in starts
    ]
    return json.dumps({"profile": {"learner": "Maya", "home": town, "required": {}}, "drives": drives})


def start_log(tab, count):
    tab.visit()
    tab.choose_file(backup(count))
    tab.wait_for(" from the backup.")

    # The page objects to being closed until they're stored.
    tab.wait_until("dispatchEvent(new Event('beforeunload', { cancelable: true }))")


def total(tab):
    tab.visit()
    return tab.run("document.querySelector('.earned').innerText")


def test_a_log_that_cannot_be_read_does_not_look_empty(browser):
    tab = Tab(browser, PRELUDE)
    start_log(tab, 3)
    refuse(tab, OPENING)
    tab.visit()
    assert UNREAD in tab.text() and "50 h to go" not in tab.text(), tab.text()
    tab.visit("settings")
    assert "Download a backup" not in tab.buttons(), tab.buttons()

    refuse(tab, "")
    assert total(tab) == "3 h" and UNREAD not in tab.text(), tab.text()


for name, test in list(globals().items()):
    if name.startswith("test_"):
        print(name, flush=True)
        with Browser() as browser:
            test(browser)
