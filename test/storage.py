#!/usr/bin/env python3
"""Opens the built page in a browser whose storage is slow, or refuses it."""
import json, re, sys

sys.dont_write_bytecode = True
from chromium import Browser, Tab, run_tests
from milepost import OPENING, PRELUDE, READS, UNREAD, WRITES
from milepost import backup, download, end_june_1_at, fill_drive, look_at, move_all, moved_to_boston
from milepost import refuse, start_log, total, towns

A_DAY_SLOW = "{ const now = Date.now; Date.now = () => now() - 86_400_000 }"


def expect_only_the_warning(tab):
    """Nothing is shown or offered but the warning, and what needs no drives."""
    assert UNREAD in tab.text() and "Reload" in tab.text(), tab.text()
    assert not re.search(r"\d+ (h|min|drives?|not met)\b|\d:\d\d|Next drive", tab.text()), tab.text()
    assert not tab.run("document.querySelectorAll('table, input[type=file]:enabled').length")
    harmless = {"Locate me", "Save settings", "Start the log", "Look around a sample log"}
    assert set(tab.buttons()) <= harmless, tab.buttons()


def test_a_log_that_cannot_be_read_does_not_look_empty(browser):
    tab = Tab(browser, PRELUDE)
    start_log(tab, 3)
    refuse(tab, OPENING)
    tab.visit()
    assert UNREAD in tab.text() and "50 h to go" not in tab.text(), tab.text()
    tab.visit("settings")
    assert "Download a backup" not in tab.buttons(), tab.buttons()

    refuse(tab, "")
    assert total(tab) == "3 h" and UNREAD not in tab.text(), tab.text()


def test_no_screen_uses_drives_that_were_not_read(browser):
    tab = Tab(browser, PRELUDE)
    start_log(tab, 3)
    screens = tab.run("[...document.querySelectorAll('nav a')].map(it => it.search.split('=')[1])")
    assert len(screens) >= 5
    for calls in [OPENING, READS]:
        refuse(tab, calls)
        for screen in screens:
            tab.visit(screen)
            expect_only_the_warning(tab)


def test_the_first_screen_warns_too_and_the_sample_still_works(browser):
    tab = Tab(browser, PRELUDE)
    tab.visit()
    refuse(tab, OPENING)
    tab.visit()
    expect_only_the_warning(tab)

    tab.click("Look around a sample log")
    tab.wait_for("25 h 5 min")
    fill_drive(tab, "2020-06-01")
    tab.click("Save drive")
    tab.wait_for("26 h 5 min")
    tab.click("Start your own log")
    tab.wait_for(UNREAD)


def test_a_read_that_is_refused_later_stops_an_open_form(browser):
    tab, other = Tab(browser, PRELUDE), Tab(browser, PRELUDE)
    start_log(tab, 3)
    fill_drive(tab, "2026-06-02")
    refuse(tab, READS)
    other.visit()
    fill_drive(other, "2026-06-03")
    other.click("Save drive")
    tab.wait_for(UNREAD)
    assert "Cancel" in tab.buttons() and "Save drive" not in tab.buttons(), tab.buttons()


def test_a_thousand_drives_are_stored_by_the_time_that_the_page_says_so(browser):
    tab = Tab(browser, PRELUDE)
    start_log(tab, 1000)
    assert total(tab) == "1000 h", tab.text()


def test_refused_writes_are_not_called_saved_or_deleted(browser):
    tab = Tab(browser, PRELUDE)
    start_log(tab, 3)
    tab.visit("drives")
    refuse(tab, WRITES)
    fill_drive(tab, "2026-06-02")
    tab.click("Save drive")
    tab.wait_for("couldn't be saved")
    tab.press('[aria-label^="Delete Jun 1"]')
    tab.wait_for("may be back after a reload")
    assert "Saved a drive" not in tab.text() and "Deleted the drive" not in tab.text(), tab.text()
    assert total(tab) == "3 h", tab.text()


def test_a_thousand_corrections_are_stored_by_the_time_that_the_page_says_so(browser):
    hers, dad = moved_to_boston(), Tab(browser, PRELUDE)
    start_log(dad, 1000)
    assert look_at(dad, hers) == ["New settings", "1,000 corrections"]
    assert re.search(r"Home town\s+New York, NY → Boston, MA", dad.text()), dad.text()
    assert re.search(r"Sep 6, 2023, .*\s+Near\s+New York, NY → Boston, MA", dad.text()), dad.text()

    # Only the rows in sight are drawn.
    dad.wait_until("document.querySelector('.effects').scrollBy(0, 1e6) ?? document.body.innerText.includes('Jun 1, 2026')")

    refuse(dad, WRITES + " setItem")
    dad.click("Merge")
    dad.wait_for("The merge couldn't be saved")
    assert not dad.run("document.querySelectorAll('.toast, dialog').length"), dad.text()
    assert towns(dad) == ["New York, NY"] * 1001

    refuse(dad, "")
    look_at(dad, hers)
    dad.click("Merge")
    dad.wait_for("Merged the backup.")
    assert "Move" not in dad.text(), dad.text()
    assert towns(dad) == ["Boston, MA"] * 1001


def test_one_answer_settles_a_thousand_disagreements(browser):
    hers, dad = moved_to_boston(), Tab(browser, PRELUDE)
    start_log(dad, 1000)
    move_all(dad, "Chicago")
    assert look_at(dad, hers) == ["1,001 disagreements"]
    assert "Merge" not in dad.buttons()
    dad.click("Keep all from the backup")
    dad.click("Merge")
    dad.wait_for("Merged the backup.")
    assert towns(dad) == ["Boston, MA"] * 1001


def test_a_correction_from_a_slow_clock_still_replaces_what_it_was_made_from(browser):
    mom = Tab(browser, PRELUDE)
    start_log(mom, 3)
    end_june_1_at(mom, "10:30")
    with Browser() as other:
        dad = Tab(other, PRELUDE + A_DAY_SLOW)
        dad.visit()
        dad.choose_file(download(mom))
        dad.wait_for("Added 3 drives")
        end_june_1_at(dad, "10:45")
        assert look_at(mom, download(dad)) == ["1 correction"]
    assert "2 h 30 min before, 2 h 45 min after" in mom.text(), mom.text()


def test_unread_drives_block_every_backup_even_while_a_change_is_unstored(browser):
    tab, other = Tab(browser, PRELUDE), Tab(browser, PRELUDE)
    start_log(tab, 3)
    tab.visit("settings")
    refuse(tab, WRITES)
    fill_drive(tab, "2026-06-02")
    tab.click("Save drive")
    tab.wait_for("download a backup in Settings")
    tab.choose_file(backup(3).replace("Mom", "Dad"))
    tab.wait_for("3 disagreements")
    tab.click("Keep all from the backup")
    assert "Merge" in tab.buttons(), tab.buttons()

    refuse(tab, f"{WRITES} {READS}")
    end_june_1_at(other, "10:30")
    tab.wait_for(UNREAD)
    assert "Merge" not in tab.buttons() and "Total credit" not in tab.text(), tab.text()
    tab.click("Cancel")
    expect_only_the_warning(tab)
    assert "couldn't be saved" in tab.text() and "download a backup" not in tab.text(), tab.text()


run_tests(globals())
