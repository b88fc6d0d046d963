# Milepost

Milepost is a practice log for a learner driver and her parents. It counts supervised hours toward a license, suggests drives that fill the gaps in her experience, and prints a log to sign. It runs in the browser, and keeps the log there, with no account and no server.

## Log a drive and print the sheet

You need Stet, and Node 22.15 or later. Run this in the project's folder, and then open http://127.0.0.1:8080.

    stet run --watch

1. Enter `Maya` as the learner's name, `New York` as the home town and `60` as the daily cap. Leave the hours as they are, and press **Start the log**.
2. Press **Log a drive**. Enter December 21, 2026, from 4:00 PM to 5:15 PM, pick **Side streets**, and enter `Mom` as the supervisor. The form says "1 h 15 min = 32 min of daylight + 43 min of night", and that 15 min is over the daily cap.
3. Press **Save drive**. Progress now has 1 h in all, with 32 min of daylight and 28 min of night, and says "49 h to go".
4. Open **Print**. The sheet's totals are 1:15 driven, 0:32 of day credit and 0:28 of night credit. Press **Print the log**.

For your own log, enter what your licensing office asks for, and mark where help was needed on each drive. The first screen also has a sample to look around, in which nothing is saved.

- **Progress** shows the hours so far, and a next drive for the weather outside.
- **Drives** lists what each drive earned, and lets you edit, delete, restore or erase it.
- **Skills** has a square for each of 193 combinations, such as reversing in the rain. Pick one to plan a drive for it.
- **Settings** has the requirements and the backups. Clearing the browser's data erases the log, so download a backup now and then. To keep one log on several phones, open each other's backups.

## What is proved, and what is only tested

An *entry* is a logged drive. A *condition* is a road, a light, a weather, a kind of traffic or a maneuver.

### Proved

These hold for every log. The proofs say that an answer is right, and not that one always comes. Their files are in site/src/rules.

- **Day and night minutes add up exactly to each drive's length.** Night has just the minutes that the sun's formula calls dark (legs.stet).
- **An entry that shares a minute with another earns nothing,** and no other is treated as overlapping (ledger.stet).
- **No day earns more than the cap.** Up to the cap, it earns all of its minutes that are in entries that don't overlap. No drive is credited with more daylight or night than it had on that day (ledger.stet).
- **Each goal adds up just its own credit,** and the total is the sum of the days' credit. The time to go is the least driving that could meet every goal, and no goal is at 100% early (progress.stet).
- **The weekly pace covers the time to go by the finish date,** and a minute a week less wouldn't. With under a week left, it's all of the time to go. If the cap rules that date out, there's no pace, and the earliest finish that the cap allows is named. While there's time to go, every other date that hasn't passed gets a pace, of at most seven days' cap (progress.stet).
- **A condition or a square counts as managed just when she has done it alone,** on an entry that overlaps nothing, since she last had help with it. Neither the night rule nor the cap changes any square (experience.stet).
- **A suggested drive has at most one condition that she hasn't managed.** It has exactly one road, light, weather and kind of traffic, its road has room for the rest, and nothing in it still waits for an easier condition (plans.stet, suggestions.stet).
- **A beginner isn't rushed.** Until she has managed a road other than a parking lot, she's offered no main roads, downtown, highway, heavy traffic, darkness, rain, fog or snow that she hasn't already met (suggestions/waiting.stet).
- **A drive is offered whenever there is one** that keeps those rules. The next drive is in the chosen weather, and has a condition or a combination that she has yet to manage. A square gets a drive for its own combination if there is one (suggestions.stet).
- **Merging drops a change only for one that was made from it or chosen over it,** apart from the details of a drive that both sides deleted. So an erased drive comes back, or a logged one is erased, only in those two ways (merging.stet, versions.stet).
- **Swapping backups settles.** If one device merges another's backup and sends its own back, both show the same, and the second has nothing to answer. Merging the same backup again changes nothing, and asks nothing (merging.stet).
- **A backup that isn't listed first alters nothing that the log has,** apart from a deleted drive's details. It may add drives (merging.stet).
- **Erasing changes no logged drive and no setting.** It erases just the deleted drives that it's given, and leaves only their ids (erasing.stet). It happens only after a yes (site/src/app.stet).

The proofs about merging are for each drive and for the settings. They assume that every disagreement is answered, and that random ids don't repeat.

### Checked on every save

**A drive gets into the log only through the form's checks,** whether it's typed, moved to a new town, restored or read from a backup. The compiler sees to that, since only logbook.stet may save, and it takes only a checked drive, or for Undo one that it has just deleted. It's proved that a checked drive had ended, and has a road, one weather, one kind of traffic and a supervisor, with help only for darkness or for what it had (drive_draft.stet, checked_backup.stet).

### Only tested

- **The screens** are tested to pass the rules the right log, requirements and date, to show their answers, and to save what was entered. One test adds up the printed sheet by date.
- **The sun's formula** is within a minute of the almanac for three cities at both solstices. Its margins match a look at every minute on the shortest polar days.
- **Times** are tested to be real, and to follow the town's clock through a year's changes in every time zone.
- **The cap** is tested to go to the earliest minutes. Credit is also compared with a slow model that walks through every minute.
- **Suggestions** are tested for their order, for their advice on when to go, and for ignoring the night rule. Tests check that a smaller step leads toward its square, and that following the suggestions covers every combination. They only sample the tables `groundwork` and `has_room_for`.
- **The rest of merging** is tested: that each save records what it was made from, that a file carries each version unaltered, which versions are alike, and that every drive from the form is accepted. So is that the list shows the right values, and waits for every answer. One test runs three phones against a slow model.
- **The rest of erasing** is tested: that it takes the drives that were asked about, changes no other screen, and leaves nothing in storage or in a backup. So is that no form, Undo or failed save brings an erased drive back.
- **Several tabs** are tested: no form, Undo or failed save replaces a newer stored drive without asking, and saving the settings alters only that tab's fields. One test runs two tabs whose saves fail at random against a slow model.
- **Refused storage** is tested by filling it, and by making Chromium's reads and writes throw. The scripts in test/ also merge, erase and overrule 1,000 drives at once.

A disk that's really full or damaged is untested, and so is every browser but Chromium. Stet's pages are experimental.

## Rules and limits

### Logging a drive

- An end before the start is on the next day. A drive lasts at most 12 hours, and can't end in the future. When the clocks go back and its times can be read in two ways, the shorter is taken.
- A drive has one weather, and rain, fog and snow are bad weather. All that's on one drive counts as met together, so log two entries where that would mislead.
- A new form starts with the latest entry's supervisor.
- The form offers help with the darkness if the sun was down for any of the drive. That help stays marked unless it's cleared, or an edit of the times or the town leaves the sun up throughout.
- A form with unsaved changes asks before a link or a reload leaves it. A phone may not ask at a reload.
- A saved drive isn't checked again, apart from its length, so it goes on earning even if the form would now refuse it. Only a wrong device clock, or an edited backup in an earlier version, can have put one there.

### Towns, day and night

- Night hours go by the sun at the drive's town, from sunset to sunrise, or with 30 or 60 minutes more daylight at each end. A rule that goes by the clock, such as "after 9 PM", can't be entered.
- Text that matches just one town picks it, and the field shows its full name once it's left. A town that's typed just before saving is taken unseen, so "London" is saved as London, UK.
- Times are by the town's clock. Coordinates take the device's time zone, and can't be picked if that clock is four hours or more from their sun. So on a device in New York, 8 AM in December at Los Angeles's coordinates counts as night, and a latitude that has lost its minus sign isn't noticed.
- A new home town applies to the logged drives only if you say so. The move skips deleted drives, and any that wouldn't have ended yet there. Neither the list nor the sheet shows a drive's town.

### Credit and progress

- Both of two overlapping entries earn nothing until one is corrected or deleted. The form warns of this before saving.
- A day runs from midnight to midnight by each drive's own clock, and the cap goes to its earliest minutes. So logging an earlier drive can take that day's night credit away, with no warning.
- On the sheet, a drive with minutes on two dates keeps one row, which names both. If there's a cap, the row also gives each date's credit.
- New requirements apply to the drives that are already logged.
- For the pace and the earliest finish, each day can still earn its cap less the credit that it has. That includes today, by the home town's clock, however late it is. Both figures assume that there will be enough darkness and bad weather.

### Skills

- The latest entry with a condition decides whether she has managed it, so help that's needed again makes it unfamiliar again. A square goes the same way, among the entries that had both of its conditions.
- An overlapping entry shows no skill, but its help counts, for that condition and for its squares with the rest of that entry. Time beyond the cap counts as experience.
- Squares and suggestions go by the real sunrise and sunset, whatever the night rule. Daylight or darkness is met after 15 minutes of it, or half of a shorter drive. Help with the darkness shows that there was some.

### Suggestions

- Daylight, a dry road and each maneuver are conditions too. Any first drive has several new ones, so there's no suggestion until one has been logged.
- What needed help is suggested first, even the highway after one bad try by a beginner.
- A parking lot and side streets have no room for passing, merging, lane changes or heavy traffic. The highway has none for stopping, parking or turning around. That much is proved, and the whole table is `has_room_for` in conditions.stet.
- A condition that she hasn't met, even with help, may wait until she has managed an easier one, as the highway waits for merging. The table is `groundwork` in suggestions/waiting.stet.
- A busy road, darkness or bad weather also waits until she has managed a road other than a parking lot, and meanwhile the page points her to side streets. After that, what she managed in the lot counts too.
- A plan for daylight says to be back by sunset, or that it's dark while the sun is down. Where the night rule has a margin, a plan for darkness also says when night hours begin, if that's still to come today. In the small hours, it says when they begin again.

### Deleting, Undo and Restore

- A drive that was deleted on any device is listed under Deleted drives. It earns nothing, overlaps nothing, shows neither skill nor help, and isn't printed.
- Restore puts it through the form's checks, and opens the form if it needs correcting.
- Undo puts back what was just deleted, even if the deletion hasn't been stored. It does nothing if the drive is back already or has been erased, or while the saved drives can't be read.
- If the deleted drive's details have changed since, Undo does what Restore does. If it then needs correcting while another form is open, the page says so, and leaves that form alone.

### Erasing

- **Erase** asks first. So does **Erase all**, which appears with two or more deleted drives, and covers every page of the list. They erase only drives that were listed at the question, and are deleted when it's answered. Canceling changes nothing, and neither does agreeing while the saved drives can't be read.
- Erasing changes no total, square, suggestion or line of the sheet. In the sample, it touches nothing that's saved.
- An erased drive has no Restore and no Undo. A form that's still open on it says that it was erased, and won't save it.
- All that was entered for it goes from the browser's storage, and from later backups. Only its random id and those of its changes stay, so that an older backup can't bring it back. Earlier backups still have it, as does another phone until it merges a newer one. Whether the browser's own files keep old bytes is beyond the page.
- An erasure travels in backups. It's listed first if the log has the drive, logged or deleted. Otherwise it's kept, but isn't listed or counted as new.
- An erasure and a deletion never disagree, and the erasure stands unless the deletion was made from it. An erasure against an edit or a restoration that was made without it is a disagreement. Keeping the drive there is the only way to bring it back, and the phone that erased it lists that first.
- If both parents logged a drive, and each erases the other's copy, the next merge erases both. Tidy a double on just one phone.

### Backups and several phones

- A backup carries every change to a drive, including moves, deletions, Undo and restorations. It carries the settings as one item, and taking its home town moves no drive. Saving something unaltered isn't a change.
- A version that was made from another replaces it, through any number of changes and devices. The devices' clocks have no say, and an older backup undoes nothing. Drives that were logged separately stay separate, and may overlap.
- If both sides changed a drive or the settings without having the other's change, and the results differ, that's a disagreement. So is an edit against a deletion, and so are differing settings that were set up separately. The page shows both, and asks which to keep. The choice is a change that's made from both.
- Two versions of a drive are alike if the form would show the same for each.
- Two deletions never disagree. The drive keeps the details of the one that was changed more often, and every device breaks a tie in the same way. So a merge can drop a correction to such a drive without listing that.
- A backup is listed first if it would correct, delete, erase or restore a drive, change the settings or raise a disagreement. The list has the total credit before and after, and the entries that would overlap, taking this device's side where there's no answer yet. If another tab changes the log meanwhile, the list follows, and the answers are cleared.
- Any other backup goes straight in, and one with nothing new says so. One that only adds drives doesn't say if they overlap yours and the total falls.
- A merge can't be undone, so drives from a sibling's backup have to be deleted one by one. The page asks about a backup with another learner's name before anything else, even if she has only been renamed.
- The page then names any version of a drive that the form would refuse, unless the log has it or a later one, and offers to go on without it. The log keeps its own. Downloading a backup names such drives too. A deletion is never refused.
- A backup's drive is also refused if its clock is more than an hour from its town's. Browsers disagree for a while after a law changes the clocks, so one that's out by an hour or less is accepted, and keeps the date and times that were typed.
- A backup is refused whole if the forms would refuse its learner, its town's time zone or its hours, or if two of its drives have one id. So is one whose drives are all unknown to the log, and would all be refused.

### Several tabs

- A browser keeps only one learner's log for each site, even with copies of the page in two folders. Use another browser or profile for a second learner.
- Settings that one tab saves appear in the others, apart from any field that has been changed there. Saving alters only the fields that were changed in that tab.
- If a drive has been changed, deleted, or deleted and put back since its form was opened, saving asks whether to replace that version. It asks again if the drive changes during the question. Declining stores nothing, and leaves the form open. Saving an unaltered form changes nothing, and asks nothing.
- The browser has no lock on its storage. So if two tabs save the same drive, or the settings, within moments of each other, the later save can still replace the earlier.

### Failed saves

- The page says that something was saved, erased or merged, or that a backup has nothing new, only once all is stored. A deletion that isn't stored within a second is said to be only off this page.
- If storing fails, a warning stays on every screen. The change stays in the open log, where a backup includes it, but a reload loses it, even if it's an erasure. It's tried again with the next save of its kind, or when a backup is merged. Drives are tried only once the stored ones can be read.
- A failed change to a drive is dropped if another tab first stores a version that it wasn't made from, as when that tab restores a drive that this one failed to erase. The stored version stands, and this tab says so until that's dismissed. It never calls that change, or a merge that it was part of, saved. Its other changes still go with its next save.
- Failed settings go on following other tabs, and a later save or merge keeps those tabs' fields. If two tabs changed the same setting, the tab whose save failed wins at its next save.
- The settings are stored apart from the drives, so the browser may refuse just half of a merge. The page then says that the merge couldn't be saved, and opening the backup again brings the rest.

### Storage that can't be read

- While the browser refuses to read the saved drives, every screen says so and suggests reloading. There are then no totals, squares, suggestions, sheet or new drives, and no backup goes in or out, even while a change is unstored. The sample and the settings still work, but a new home town can't move drives that weren't read.
- A damaged stored drive is mentioned only on Progress. The sheet and new backups leave it out, though an older backup restores it.
- Damaged stored settings look like a lost log. Starting the log again brings the drives back, under the requirements that are then entered.

### Data from earlier versions

- Logs and backups from before backups carried changes still open, but what's in them counts as never changed. So two such copies that differ are a disagreement, even if one corrected the other, and a copy that has been changed since replaces both without that question.
- A drive that was deleted back then left no trace, so a backup that has it adds it again. Delete it once more, and that travels.
- Reload any tab that was left open on an earlier version. A page from back then can't read the drives that this one stores. One from before erasing can't read an erased drive's record, and skips a backup's erasures.
- A drive that an earlier version saved keeps the clock on which it began, until it's saved again. That matters only if the clocks changed at midnight during it, which no listed town's do.

## The code

    stet test           # some of the tests need Chromium
    stet test --scripts # also runs the scripts in test/, which need Python 3
    stet prove
    stet release        # writes a site for any file host to site/dist

The page is in site/src, and its tests are beside the code for their subject.

- rules/ has plain functions and their claims, with no state or views. A backup's format is in book.stet.
- logbook.stet has the open log, and all that the family can do to it.
- store/ keeps the drives and the settings in the browser, and deals with failed saves.
- screens/ has a file for each screen, and parts/ has what those are made of.
- family.tests has the steps that page tests share, and rules/examples.tests has drives for the rules' tests.

The scripts in test/ drive the built site in Chromium, for what a page test can't make a browser do. They share milepost.py and chromium.py.

The page uses Stet's look, data_table, dialog, toasts, tabs, tooltips, combobox, uploads and icons. It leaves out three parts where they might have fit. The sheet for signing is a plain table, since it needs every row drawn and a last row of totals, and nothing to sort or page. The drive form has buttons in place of MultiSelect, since seeing every road and maneuver reminds people of what they did, and needs no typing on a phone. A merge is listed as cards in place of diff_view, since that compares lines of text, where these are labeled values and a disagreement's two sides are the controls for answering it.
