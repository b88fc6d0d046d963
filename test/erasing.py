#!/usr/bin/env python3
"""Erases drives in the built page, and looks at all that the browser then stores."""
import json, sys

sys.dont_write_bytecode = True
from chromium import Browser, Tab, run_tests
from milepost import PRELUDE, READS, UNREAD, WRITES
from milepost import backup, download, fill_drive, look_at, refuse, start_log, total

ALL_STORED = """(async () => {
  const answer = request => new Promise(done => request.onsuccess = () => done(request.result))
  const read = async it =>
    it instanceof Blob ? it.text()
    : it instanceof ArrayBuffer || ArrayBuffer.isView(it) ? new TextDecoder().decode(it)
    : it instanceof Object ? (await Promise.all(Object.entries(it).flat().map(read))).join(' ')
    : String(it)
  const found = [{ ...localStorage }, { ...sessionStorage }, history.state, document.cookie]
  for (const { name } of await indexedDB.databases()) {
    const database = await answer(indexedDB.open(name))
    for (const table of database.objectStoreNames) {
      found.push(await answer(database.transaction(table).objectStore(table).getAll()))
    }
    database.close()
  }
  return read(found)
})()"""


def agree(tab):
    tab.press("dialog button.danger")


def delete_a_regretted_drive(tab):
    start_log(tab, 2)
    tab.visit("drives")
    fill_drive(tab, "2026-06-03")
    for label, text in [("Supervisor", "Grandpa"), ("Notes", "Hopeless today"), ("Near", "Boston")]:
        tab.type(label, text)
    tab.click("Save drive")
    tab.press('[aria-label^="Delete Jun 3"]')
    tab.wait_for("Deleted the drive")


def details_in(text):
    start = str(20607 * 1440 + 14 * 60)
    return [it in text for it in ["Hopeless", "Grandpa", "Boston", "highway", start]]


def test_nothing_of_an_erased_drive_is_stored_by_the_time_that_the_page_says_so(browser):
    tab = Tab(browser, PRELUDE)
    delete_a_regretted_drive(tab)
    assert all(details_in(tab.run(ALL_STORED))), tab.run(ALL_STORED)
    tab.click("Erase")
    agree(tab)
    tab.wait_for("Erased the drive of Jun 3")
    assert not any(details_in(tab.run(ALL_STORED))), tab.run(ALL_STORED)
    assert not any(details_in(download(tab) + tab.run(ALL_STORED)))


def test_a_refused_erasure_is_not_called_erased(browser):
    tab = Tab(browser, PRELUDE)
    delete_a_regretted_drive(tab)
    refuse(tab, WRITES + " setItem")
    tab.click("Erase")
    agree(tab)
    tab.wait_for("Your changes couldn't be saved")
    assert "Erased" not in tab.text(), tab.text()
    tab.visit("drives")
    tab.wait_for("Hopeless today")


def test_a_drive_is_not_erased_when_its_restoration_could_not_be_read(browser):
    tab, other = Tab(browser, PRELUDE), Tab(browser, PRELUDE)
    delete_a_regretted_drive(tab)
    tab.click("Erase")
    refuse(tab, READS)
    other.visit("drives")
    other.click("Restore")
    tab.wait_for(UNREAD)
    tab.wait_until("!document.querySelector('dialog')")
    assert total(other) == "3 h", other.text()


def test_erase_all_spares_what_another_tab_restores_or_deletes_meanwhile(browser):
    tab, other = Tab(browser, PRELUDE), Tab(browser, PRELUDE)
    delete_a_regretted_drive(tab)
    tab.press('[aria-label^="Delete Jun 1"]')
    tab.wait_for("Deleted the drive of Jun 1")
    tab.click("Erase all")
    other.visit("drives")
    other.press('[aria-label^="Restore Jun 1"]')
    tab.wait_until("!document.body.innerText.includes('Erase all')")
    other.press('[aria-label^="Delete May 31"]')
    tab.wait_for("Erase all")
    agree(tab)
    tab.wait_for("Erased the drive of Jun 3")
    book = json.loads(download(other))
    assert [len(book[it]) for it in ["drives", "deleted", "erased"]] == [1, 1, 1], book


def test_a_thousand_drives_are_erased_at_once_on_both_phones(browser):
    book = json.loads(backup(1003))
    book["deleted"], book["drives"] = book["drives"][3:], book["drives"][:3]
    book["drive_changes"] = {it["id"]: ["delete"] for it in book["deleted"]}
    mom = Tab(browser, PRELUDE)
    mom.visit()
    mom.choose_file(json.dumps(book))
    mom.wait_for("1,000 deleted drives")
    mom.visit("drives")
    mom.click("Erase all")
    mom.wait_for("Erase 1,000 deleted drives for good?")
    agree(mom)
    mom.wait_for("Erased 1,000 drives.")
    hers = download(mom)
    assert hers.count("Mom") == 3 and mom.run(ALL_STORED).count("Mom") == 3

    with Browser() as other:
        dad = Tab(other, PRELUDE)
        start_log(dad, 1003)
        assert look_at(dad, hers) == ["1,000 deletions, erased for good"]
        dad.click("Merge")
        dad.wait_for("Merged the backup.")
        assert total(dad) == "3 h" and dad.run(ALL_STORED).count("Mom") == 3


run_tests(globals())
