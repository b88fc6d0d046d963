#!/usr/bin/env python3
"""Has the browser refuse one tab's storage, while another tab goes on saving."""
import json, sys

sys.dont_write_bytecode = True
from chromium import Tab, run_tests
from milepost import PRELUDE, READS, UNREAD, WRITES
from milepost import download, end_june_1_at, fill_drive, look_at, move_all, moved_to_boston
from milepost import refuse, start_log, total, towns


def test_undo_does_not_replace_a_correction_that_could_not_be_read(browser):
    tab, other = Tab(browser, PRELUDE), Tab(browser, PRELUDE)
    start_log(tab, 3)
    tab.visit("drives")
    tab.press('[aria-label^="Delete Jun 1"]')
    tab.wait_for("Deleted the drive")

    # An Undo that has the focus stays.
    tab.run("document.querySelector('.toast button').focus()")
    refuse(tab, READS)
    other.visit("drives")
    other.click("Restore")
    other.wait_for("Restored the drive")
    end_june_1_at(other, "12:00")
    tab.wait_for(UNREAD)
    tab.click("Undo")
    tab.wait_until("!document.querySelector('.toast')")
    refuse(tab, "")
    assert total(tab) == "4 h", tab.text()


def test_a_failed_save_is_not_tried_again_until_the_stored_drive_can_be_read(browser):
    tab, other = Tab(browser, PRELUDE), Tab(browser, PRELUDE)
    start_log(tab, 3)
    tab.visit("drives")
    refuse(tab, WRITES)
    tab.press('[aria-label^="Delete Jun 1"]')
    tab.wait_for("couldn't be saved")
    refuse(tab, f"{WRITES} {READS}")
    end_june_1_at(other, "12:00")
    tab.wait_for(UNREAD)

    # Moving the drives that were read is the one save that such a tab can still make.
    refuse(tab, READS)
    tab.run("HTMLElement.prototype.click.call(document.querySelector('nav a[href$=settings]'))")
    tab.wait_for("Save settings")
    tab.type("Home town", "Boston")
    tab.click("Save settings")
    tab.wait_for("Move 2 drives")
    tab.click("Move")
    tab.wait_until("!document.querySelector('dialog')")
    assert total(other) == "4 h" and "couldn't be saved" in tab.text(), other.text()

    refuse(tab, "")
    end_june_1_at(other, "12:30")
    tab.wait_for("change to it was dropped")
    tab.wait_until("!document.querySelector('.unstored')")
    assert total(other) == "4 h 30 min", other.text()
    assert sorted(towns(other)) == ["Boston, MA"] * 3 + ["New York, NY"]


def test_a_thousand_failed_corrections_give_way_to_another_tabs(browser):
    hers, tab, other = moved_to_boston(), Tab(browser, PRELUDE), Tab(browser, PRELUDE)
    start_log(tab, 1000)
    look_at(tab, hers)
    refuse(tab, WRITES + " setItem")
    tab.click("Merge")
    tab.wait_for("The merge couldn't be saved")
    move_all(other, "Chicago")
    tab.wait_for("Another tab has changed 1,000 drives")

    refuse(tab, "")
    fill_drive(tab, "2026-06-02")
    tab.click("Save drive")
    tab.wait_for("Saved a drive")
    assert "Merged" not in tab.text(), tab.text()
    assert towns(other).count("Chicago, IL") == 1001


def test_settings_follow_another_tab_while_writes_are_still_refused(browser):
    tab, other = Tab(browser, PRELUDE), Tab(browser, PRELUDE)
    start_log(tab, 3)
    for it in [tab, other]:
        it.visit("settings")
    refuse(tab, "setItem")
    tab.type("Total hours", "70")
    tab.click("Save settings")
    tab.wait_for("couldn't be saved")
    other.type("Daily cap, in minutes", "30")
    other.click("Save settings")
    tab.wait_until("[...document.querySelectorAll('input')].some(it => it.value == '30')")
    assert json.loads(download(other))["profile"]["required"]["total_hours"] == 50

    refuse(tab, "")
    tab.click("Save settings")
    tab.wait_for("Settings saved.")
    required = json.loads(download(other))["profile"]["required"]
    assert (required["total_hours"], required["daily_cap"]) == (70, 30), required


run_tests(globals())
