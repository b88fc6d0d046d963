# Milepost

A practice log for a learner driver and her parents. It counts supervised hours toward a license, finds the combinations of skills and conditions that she has yet to meet, and prints a log to sign. It runs in the browser with no server, and keeps the log there.

    stet run --watch    # serves it at http://127.0.0.1:8080 (needs Node 22.15 or later)
    stet test           # some of the tests need Chromium
    stet prove
    stet release        # writes a site for any file host to site/dist

Enter the learner, her town and what your licensing office asks for, or look around the sample first. Then press **Log a drive** after each drive, and mark where help was needed.

- **Progress** has the hours by day, at night and in bad weather, and a next drive for the weather outside.
- **Drives** lists what each entry earned, and lets you edit or delete it.
- **Skills** has a square for each of 193 combinations, such as reversing in the rain. Pick one to plan a drive for it.
- **Print** is the log for signing.
- **Settings** has the requirements and backups. Clearing the browser's data erases the log, so download a backup now and then.

The page is written in Stet, whose pages are experimental. It has been tried only in Chromium.

## The rules, and what's proved

These are proved for every log, for calls that return. The claims are in site/src/rules.

1. **Day minutes and night minutes add up exactly to each drive's length,** and night has just the minutes that the sun's formula calls dark (legs.stet). That formula is only tested: it's within a minute of the almanac's times for three cities at both solstices.
2. **An entry that shares a minute with another earns nothing,** and no other entry is treated as overlapping (ledger.stet).
3. **No day earns more than the cap.** A day's credit is exactly the cap, or all of its entries that don't overlap if that's less. No drive is credited with more daylight or more night than it had (ledger.stet). Which calendar day a minute is in is only tested.
4. **A suggested drive has at most one condition that she hasn't managed without help.** It always names a road, a light, a weather and a kind of traffic, so it can't keep the rule by leaving one out (plans.stet, suggestions.stet). What counts as meeting a condition is only tested. So is that there's anything to suggest: one test follows the suggestions from a first lesson until every combination is covered.
5. **The time left is zero only when every goal is met,** and no goal is at 100% early (progress.stet). Adding up the drives' credit for each goal is only tested.
6. **The sign never gives a pace for a date that the daily cap rules out.** It names the earliest finish instead: the cap leaves room for the time to go by the end of that day, and of no earlier one. While there's time to go, every other date that hasn't passed gets a pace, which is never more than seven days' cap (progress.stet). The pace's exact figure, which day is today, and that the screen passes on the right log and cap and shows the answer are only tested. A test also logs each day's whole cap, and sees the hours end on the day that was named.

Everything else is only tested: reading typed times across time zones and clock changes, the order of suggestions, saving, backups, and what each screen shows. Credit is also compared with a slow model that walks through every minute. "Locate me" is tested only for a browser that refuses it.

## Smaller rules

- Night goes by the sun at the drive's town, from sunset to sunrise, or with 30 or 60 minutes more daylight at each end. A rule that goes by the clock, such as "after 9 PM", can't be entered.
- Times are by the town's clock. Coordinates are taken to be in the device's time zone.
- An end before the start is on the next day. A drive lasts at most 12 hours, and can't end in the future. When the clocks go back and its times can be read in two ways, the shorter is taken.
- Both of two overlapping entries earn nothing, and show no skill, until one is corrected or deleted. The form warns of this before saving.
- The cap goes to a day's earliest minutes, and starts afresh at midnight. Time beyond it still counts as experience.
- For the earliest finish, today can still earn its cap less the credit that it has, whatever the hour, and goes by the home town's clock. Each later day can earn the whole cap, less any credit that it already has from a drive in a town whose clock is ahead. Only the cap is counted, and not whether there will be enough darkness or bad weather.
- New requirements apply to the drives that are already logged. A new home town does only if you say so.
- A drive has one weather, and rain, fog and snow are bad weather. All that's logged on one drive counts as met together, so log two entries where that would mislead.
- Daylight, a dry road and each maneuver are conditions. Any first drive has several new ones, so there's no suggestion until one has been logged.
- Daylight or darkness is met after 15 minutes of it, or half of a shorter drive.
- The latest drive with a condition decides whether she handles it, so help that's needed again makes it unfamiliar again.
- Some conditions wait for others, as the highway does for merging. The table is `groundwork` in suggestions.stet.
- Opening a backup adds the drives that the log lacks, including any that were deleted since. It never changes a drive or the settings that are already there.

## The code

In site/src, rules/ has plain functions with no state or views, logbook.stet has all that's saved, screens/ has a file for each screen, and parts/ has the views that those are made of.

The page uses Stet's look, data_table, dialog, toasts, tabs, tooltips, combobox, uploads and icons. It leaves out two parts where they might have fit. The sheet for signing is a plain table, since it needs every row drawn and a last row of totals, and nothing to sort or page. The drive form has buttons in place of MultiSelect, since seeing every road and maneuver reminds people of what they did, and needs no typing on a phone.
