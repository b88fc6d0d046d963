"""Steps that the scripts share: using Milepost, and making the browser refuse its storage."""
import json

from chromium import Browser, Tab

# The browser refuses whichever calls are named in the tab's session.
PRELUDE = """
for (const [owner, names] of [
  [IDBFactory, ['open']],
  [IDBObjectStore, ['get', 'getAll', 'getAllKeys', 'openCursor', 'put', 'add', 'delete']],
  [Storage, ['setItem']],
]) {
  for (const name of names) {
    const real = owner.prototype[name]
    owner.prototype[name] = function (...given) {
      if (sessionStorage.refused?.split(' ').includes(name)) throw new DOMException('No.', 'UnknownError')
      return real.apply(this, given)
    }
  }
}

// The latest download is kept, and not saved.
const link = URL.createObjectURL
URL.createObjectURL = file => link(window.downloaded = file)
HTMLAnchorElement.prototype.click = () => {}
"""
OPENING = "open"
READS = "get getAll getAllKeys openCursor"
WRITES = "put add delete"
UNREAD = "The saved drives couldn't be read"


def refuse(tab, calls):
    tab.run(f"sessionStorage.refused = '{calls}'")


def backup(count):
    """Drives of an hour, one a day, back from June 1, 2026."""
    town = {"name": "New York, NY", "latitude": 40.71, "longitude": -74.01, "zone": "America/New_York"}
    starts = [(20605 - day) * 1440 + 14 * 60 for day in range(count)]
    drives = [
        {
            "id": str(at),
            "start": {"at": at, "offset": -240},
            "end": {"at": at + 60, "offset": -240},
            "place": town,
            "met": ["side_streets", "dry", "light_traffic"],
            "supervisor": "Mom",
        }
        for at in starts
    ]
    return json.dumps({"profile": {"learner": "Maya", "home": town, "required": {}}, "drives": drives})


def start_log(tab, count):
    tab.visit()
    tab.choose_file(backup(count))
    tab.wait_for(f"Added {count:,} drives")


def total(tab):
    tab.visit()
    return tab.run("document.querySelector('.earned').innerText")


def fill_drive(tab, date):
    tab.click("Log a drive")
    tab.wait_for("Save drive")
    for label, text in [("Date", date), ("Start", "10:00"), ("End", "11:00"), ("Supervisor", "Dad")]:
        tab.type(label, text)
    tab.click("Highway")


def end_june_1_at(tab, time):
    tab.visit("drives")
    tab.press('[aria-label^="Edit Jun 1"]')
    tab.wait_for("Save drive")
    tab.type("End", time)
    tab.click("Save drive")
    tab.wait_for("Saved a drive")


def download(tab):
    tab.visit("settings")
    tab.click("Download a backup")
    tab.wait_until("window.downloaded")
    return tab.run("downloaded.text()")


def towns(tab):
    """The home town, and then each drive's."""
    book = json.loads(download(tab))
    return [book["profile"]["home"]["name"]] + [it["place"]["name"] for it in book["drives"]]


def move_all(tab, town):
    tab.visit("settings")
    tab.type("Home town", town)
    tab.click("Save settings")
    tab.wait_for("Move 1,000 drives")
    tab.click("Move")

    # This is reported only once all before it is stored.
    tab.choose_file(backup(0))
    tab.wait_for("nothing new")


def look_at(tab, text):
    tab.visit("settings")
    tab.choose_file(text)
    tab.wait_for("Merge this backup?")
    return tab.run("[...document.querySelectorAll('dialog h3')].map(it => it.innerText)")


def moved_to_boston():
    with Browser() as browser:
        mom = Tab(browser, PRELUDE)
        start_log(mom, 1000)
        move_all(mom, "Boston")
        return download(mom)
