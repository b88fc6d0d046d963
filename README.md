# Milepost

A practice log for a learner driver and her parents. It counts supervised hours toward a license, finds the combinations of skills and conditions that she has yet to meet, and prints a log to sign. It runs in the browser with no server, and keeps the log there.

    stet run --watch    # serves it at http://127.0.0.1:8080 (needs Node 22.15 or later)
    stet test           # some of the tests need Chromium
    stet test --scripts # also runs the scripts in test/, which need Python 3
    stet prove
    stet release        # writes a site for any file host to site/dist

Enter the learner, her town and what your licensing office asks for, or look around the sample first. Then press **Log a drive** after each drive, and mark where help was needed.

- **Progress** has the hours by day, at night and in bad weather, and a next drive for the weather outside.
- **Drives** lists what each entry earned, and lets you edit or delete it. Below are the drives that were deleted on any device, each with **Restore** and **Erase**.
- **Skills** has a square for each of 193 combinations, such as reversing in the rain. Pick one to plan a drive for it.
- **Print** is the log for signing.
- **Settings** has the requirements and backups. Clearing the browser's data erases the log, so download a backup now and then. To keep one log on several phones, open each other's backups.

The page is written in Stet, whose pages are experimental. It has been tried only in Chromium.

## The rules, and what's proved

These are proved for every log, apart from what's marked as only tested. The proofs say that an answer is right, and not that one always comes. The claims are in site/src/rules. An entry is a logged drive, and a condition is a road, a light, a weather, a kind of traffic or a maneuver.

1. **Day minutes and night minutes add up exactly to each drive's length,** and night has just the minutes that the sun's formula calls dark (legs.stet). That formula is only tested: it's within a minute of the almanac's times for three cities at both solstices, and its margins match a look at every minute on the shortest polar days.
2. **An entry that shares a minute with another earns nothing,** and no other entry is treated as overlapping (ledger.stet).
3. **No day earns more than the cap.** A day earns all of its minutes in entries that don't overlap, up to the cap. It runs from midnight to midnight by each drive's own clock. No drive is credited with more daylight or more night than it had on that day (ledger.stet). It's only tested that the cap goes to the earliest minutes, and that a drive's clock is its town's, through a year's clock changes in every time zone.
4. **A suggested drive has at most one condition that she hasn't managed without help** (experience.stet, plans.stet, suggestions.stet).
   - She has managed a condition if she has met it without help, on an entry that overlaps nothing, since she last had help with it on any entry. A square under Skills goes the same way, among the entries that had both of its conditions.
   - A suggestion has exactly one road, light, weather and kind of traffic, and its road has room for all the rest. So there's no passing, merging, lane change or heavy traffic in a parking lot or on side streets, and no stopping, parking or turning around on the highway. The rest of that table, `has_room_for`, is only sampled by tests.
   - Some conditions aren't suggested until she has managed an easier one, or has already met them, even with help. Which easier one comes from the table `groundwork`, which tests only sample.
   - Until she has managed a road other than a parking lot, no drive that's offered has main roads, downtown, the highway, heavy traffic, darkness, rain, fog or snow, unless she has already met that condition. That holds whatever was logged in the lot.
   - Neither the night rule nor the cap changes any square. That the night rule changes no suggestion is only tested, as is the advice on when to go.
5. **A drive is offered whenever there is one.** The next drive is in the chosen weather, and has a condition or a combination that she has yet to manage. There's none only if no such drive keeps rule 4. A square under Skills gets a drive for its own combination if any such drive keeps rule 4 (suggestions.stet). The order of the suggestions is only tested, as is that a smaller step, offered in place of a square's drive, leads toward it. One test also follows the suggestions from a first lesson until every combination is covered.
6. **Each goal adds up just its own credit,** and the total is the sum of the days' credit in rule 3. The time to go is the least driving that could meet every goal, so it's zero only when all are met, and no goal is at 100% early (progress.stet).
7. **The weekly pace on Progress covers the time to go by the finish date,** and a minute a week less wouldn't. With under a week left, it's all of the time to go (progress.stet).
   - If the daily cap rules that date out, there's no pace, and the page names the earliest finish that the cap allows.
   - While there's time to go, every other date that hasn't passed gets a pace, which is never more than seven days' cap.
   - Both figures assume that the driving has the darkness or bad weather that's still needed, and that what's left of today's cap can be driven, however late it is.
8. **Merging drops a change only for one that was made from it or chosen over it, and swapping backups settles.** The one exception is a drive that both sides deleted. It keeps the details from just one side, or none if either erased it. These are proved for each drive and for the settings, once every disagreement is answered, and given that random ids don't repeat (merging.stet, versions.stet).
   - After one device merges another's backup, and the other merges the one that it then downloads, both show the same, and the second has nothing to answer.
   - Merging the same backup again changes nothing, and asks nothing.
   - A backup that isn't listed for review first alters nothing that the log already has, apart from a deleted drive's details. It may add drives, but neither erases one nor brings an erased one back.
   - A merge brings an erased drive back only if the backup's version was made from the erasure, or was chosen over it. It erases a logged drive only if the erasure was made from that version, or was chosen over it.

   The rest of merging is only tested: that every save records what it was made from, that a backup file carries each version unaltered, and which versions count as the same. So is that the page shows the list, with the right old and new values, and waits for every answer. One test runs three phones through random changes and backups, against a slow model. Data from before backups carried changes has a limit, under "One log on several phones".
9. **Erasing changes no logged drive and no setting.** It erases just the drives that it's given and that are deleted, and leaves only their ids (erasing.stet). Erase and Erase all do nothing until a question has been answered yes (app.stet). It's only tested that they erase the drives that were asked about, that the totals, squares, suggestions and sheet then stay the same, and that nothing of the drive is left in the browser's storage or in a backup. That an erased drive stays gone is proved only for merging, and is tested for forms, Undo and failed saves.

One rule is checked each time that a drive is saved:

10. **A drive gets into the log only through the form's checks,** whether it's typed, moved to a new town, restored or read from a backup. The compiler sees to that, since logbook.stet takes only a checked drive, or one that it has just deleted, for Undo. It's proved that such a drive had ended when it was checked, and has a road, one weather, one kind of traffic and a supervisor, with help marked only for darkness or for what it had (entry.stet, offer.stet). That its times and time zone are real, and that every drive from the form is accepted from a backup, are only tested. What's already in the browser's storage isn't checked again, apart from each drive's length, and a deleted drive isn't checked until it's restored.

The proofs stop at the rules' functions. That each screen passes them the right log, requirements and date, and shows their answers, is only tested. So are reading typed times across time zones and clock changes, saving what was entered, and the rest of backups. Credit is also compared with a slow model that walks through every minute, and a test adds up the printed sheet by date.

That no open form, Undo or failed save replaces a newer stored version of a drive without asking is only tested, as is that saving the settings alters only the fields that were changed in that tab. One test runs two tabs through random changes and failed saves, against a slow model.

What the page does when the browser refuses its storage is only tested. Page tests fill the storage, and test/storage.py makes Chromium's IndexedDB calls throw, for reads and for writes. It also merges 1,000 corrections, and 1,000 disagreements. test/tabs.py refuses just one of two tabs, and has the other overrule 1,000 failed changes. test/erasing.py erases 1,000 drives, and searches all that the page has stored for an erased drive's details. Whether the browser's own files keep old bytes is beyond the page. A disk that's really full or damaged is untested.

## Smaller rules

- Night hours go by the sun at the drive's town, from sunset to sunrise, or with 30 or 60 minutes more daylight at each end. A rule that goes by the clock, such as "after 9 PM", can't be entered.
- Text that matches just one town picks it, and the field shows its full name once it's left.
- Times are by the town's clock. Coordinates take the device's time zone, and can't be picked if that clock is four hours or more from their sun. So on a device in New York, 8 AM in December at Los Angeles's coordinates counts as night, and a latitude that has lost its minus sign isn't noticed.
- An end before the start is on the next day. A drive lasts at most 12 hours, and can't end in the future. When the clocks go back and its times can be read in two ways, the shorter is taken.
- Both of two overlapping entries earn nothing, and show no skill, until one is corrected or deleted. The form warns of this before saving. Help that's marked on one still counts, for that condition and for its squares with the rest of that entry.
- The cap goes to a day's earliest minutes, and starts afresh at midnight. Time beyond it still counts as experience. A drive that an earlier version saved keeps the clock on which it began until it's saved again, which matters only if the clocks changed at midnight during it. No listed town's do.
- On the sheet, a drive with minutes on two dates keeps one row, which names both. If there's a cap, the row also gives the credit that each date got from it.
- For the earliest finish, today can still earn its cap less the credit that it has, whatever the hour, and goes by the home town's clock. Each later day can earn the whole cap, less any credit that it already has from a drive in a town whose clock is ahead. Only the cap is counted, and not whether there will be enough darkness or bad weather.
- New requirements apply to the drives that are already logged. A new home town does only if you say so, and a drive that wouldn't have ended yet there stays where it was.
- A drive has one weather, and rain, fog and snow are bad weather. All that's logged on one drive counts as met together, so log two entries where that would mislead.
- Daylight, a dry road and each maneuver are conditions. Any first drive has several new ones, so there's no suggestion until one has been logged.
- Squares and suggestions go by the real sunrise and sunset, whatever the night rule. Daylight or darkness is met after 15 minutes of it, or half of a shorter drive.
- The form offers help with the darkness if the sun was down for any of the drive. That help shows that there was some, and stays marked unless it's cleared or an edit of the times or the town leaves the sun up throughout.
- A plan for daylight says to be back by sunset, or that it's dark while the sun is down. Where the night rule has a margin, a plan for darkness also says when night hours begin, if that's still to come today. In the small hours, it says when they begin again.
- The latest drive with a condition decides whether she handles it, so help that's needed again makes it unfamiliar again.
- Some conditions wait for others, as the highway does for merging, unless she has met them already. The table is `groundwork` in suggestions.stet. What she managed in a parking lot counts toward a busy road, darkness or bad weather only once she has managed another road too. Until then, the page points her to side streets.
- Settings that one tab saves appear in the others, apart from any field that has been changed there, even after a failed save. Saving alters only the fields that were changed in that tab, and a later save or merge keeps the rest. If two tabs changed the same setting, the tab whose save failed wins at its next save.
- If a drive has been changed or deleted since its form was opened, or deleted and put back, saving says so first, and asks whether to replace that version. It asks again if the drive changes during the question. Declining stores nothing, and leaves the form open. Saving an unaltered form changes nothing, and asks nothing.
- A form with unsaved changes asks before a link or a reload leaves it. A phone may not ask at a reload.
- The page says that a drive or the settings were saved, or that a backup was merged or has nothing new, only once they're stored. If storing fails, a warning stays on every screen, and the change stays in the open log, where a backup includes it. It's tried again with the next save of its kind, or when a backup is merged. A deletion that isn't stored within a second is said to be only off this page, and can still be undone.
- A change that failed to store is dropped if another tab first stores a version of that drive that it wasn't made from. The stored version stands, and the first tab says so until that's dismissed. It never calls that change, or a merge that it was part of, saved. Its other unstored changes still go with its next save, once the stored drives can be read.
- While the browser refuses to read the saved drives, every screen says so and suggests reloading. There are then no totals, squares, suggestions or sheet, no backup in or out, even while a change is unstored, and no new drive. The sample still works. So do the settings, but a new home town can't offer to move drives that weren't read.
- A saved drive goes on earning, even if the form would now refuse it. Only an edited backup in an earlier version, or a wrong device clock, can have put one there.

## One log on several phones

- A backup carries every change: edits, moves to another town, deletions, erasures, Undo and restorations, and the settings as one item. Saving something unaltered isn't a change. Taking a backup's home town moves no drive.
- A version that was made from another replaces it, through any number of changes and devices. The devices' clocks have no say, and an older backup undoes nothing. Drives that were logged separately stay separate, and may overlap.
- If both sides changed a drive or the settings without having the other's change, and the results differ, that's a disagreement. So is an edit against a deletion, and so are differing settings that were set up separately. The page shows both, and asks which to keep. The choice is a change that's made from both.
- Two versions of a drive are alike if the form would show the same for each. Two deletions never disagree. If their details differ, the deleted drive has those of the one that was changed more often, and every device breaks a tie in the same way.
- A backup that would correct, delete, erase or restore a drive, change the settings or raise a disagreement is listed first, with the total credit before and after, and the entries that would then overlap. Those figures take this device's version for a disagreement that has no answer yet. If another tab changes the log meanwhile, the list follows, and the answers are cleared. Any other backup goes straight in, and one with nothing new says so.
- A deleted drive earns nothing, overlaps nothing, shows neither skill nor help, and isn't printed. Restore puts it through the form's checks, and opens the form if it needs correcting. Undo puts back what was just deleted, unless it's back already, it has been erased or the saved drives can't be read. If the deleted drive's details have changed since, Undo does just what Restore does, but never opens the form over another.
- The question about another learner's backup comes first, and is also asked when the learner has been renamed. Then the page names any version of a drive that the form would refuse, unless the log has it or a later one, and offers to go on without it. The log keeps its own. Downloading a backup names such drives too. A deletion is never refused.
- A backup is refused whole if the forms would refuse its learner, its town's time zone or its hours, or if two of its drives have one id. So is one whose drives are all unknown to the log, and would all be refused.
- A backup's drive is also refused if its clock is more than an hour from its town's. Browsers disagree for a while after a law changes the clocks, so a drive whose clock is out by an hour or less is accepted, and keeps the date and times that were typed.
- The browser stores the settings apart from the drives, so it may refuse just one half of a merge. The page then says that the merge couldn't be saved, and opening the backup again brings the rest.
- **Logs and backups from before backups carried changes have a limit.** They still open, but what's in them counts as never changed. So two such copies that differ are a disagreement, even if one was a correction of the other, and a copy that has been changed since replaces both without that question. A drive that was deleted back then left no trace, so a backup that has it adds it again. Delete it once more, and that travels. A page from back then can't read a drive that this one has stored, so reload any tab that was left open.

## Erasing a deleted drive

- **Erase** asks first, and so does **Erase all**, which appears with two or more deleted drives and covers every page of the list. Only drives that were listed when the question was asked, and are deleted when it's answered, are erased. Canceling changes nothing, and neither does agreeing while the saved drives can't be read.
- Erasing changes no logged drive, total, square, suggestion or line of the sheet. Erasing in the sample touches nothing that's saved.
- An erased drive has no Restore and no Undo. A form that another tab still has open on it says that it was erased, and won't save it.
- All that was entered for it goes from the browser's storage, and from later backups. Only its random id and those of its changes stay, so that an older backup can't bring it back. Backups that were downloaded earlier still have it, as does another phone until it merges a newer one.
- The page says that a drive was erased only once that's stored. If storing fails, the usual warning shows, and a reload before the next successful save brings the deleted drive back. If another tab restores the drive before that save, the restoration stands.
- An erasure travels in backups. One that would erase a drive that the log has, logged or deleted, is listed first. One of a drive that the log never had is kept, but isn't listed or counted as new.
- An erasure and a deletion never disagree, and the erasure stands unless the deletion was made from it. An erasure against an edit or a restoration that was made without it is a disagreement. Keeping the drive there is the only way to bring it back, and the phone that erased it lists that first.
- A page from before erasing can't read an erased drive's record, and skips the erasures in a backup, so reload any tab that was left open.

## Other limits

- A browser keeps only one learner's log for each site, even with copies of the page in two folders. Use another browser or profile for a second learner.
- A merge can't be undone, so drives from a sibling's backup have to be deleted one by one.
- A backup that only adds drives goes straight in, and doesn't say so if they overlap yours and the total falls.
- If two phones both deleted a drive, a merge can drop one's correction to it without listing that.
- If both parents logged a drive, and each erases the other's copy, the next merge erases both. Tidy a double on just one phone.
- Under a cap, logging an earlier drive can take that day's night credit away, with no warning.
- Moving drives to a new home town skips the deleted ones, and neither the list nor the sheet shows a drive's town.
- A town that's typed just before saving is taken unseen, so "London" is saved as London, UK.
- What needed help is suggested first, even the highway after one bad try by a beginner.
- A damaged stored drive is mentioned only on Progress. The sheet and new backups leave it out, though an older backup restores it.
- Damaged stored settings look like a lost log. Starting the log again brings the drives back, under the requirements that are then entered.
- The browser has no lock on its storage, so if two tabs save the same drive, or the settings, within moments of each other, the later save can still replace the earlier.

## The code

In site/src, rules/ has plain functions with no state or views, logbook.stet has all that's saved, screens/ has a file for each screen, and parts/ has the views that those are made of. test/ drives the built site in Chromium, for what a page test can't make a browser do.

The page uses Stet's look, data_table, dialog, toasts, tabs, tooltips, combobox, uploads and icons. It leaves out three parts where they might have fit. The sheet for signing is a plain table, since it needs every row drawn and a last row of totals, and nothing to sort or page. The drive form has buttons in place of MultiSelect, since seeing every road and maneuver reminds people of what they did, and needs no typing on a phone. A merge is listed as cards in place of diff_view, since that compares lines of text, where these are labeled values and a disagreement's two sides are the controls for answering it.
