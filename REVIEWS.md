# Reviews

## 2027-01-09, at 9318edb

I drove the released site in Chromium, at widths from 320 to 1200 px. I tried both clock changes, midnight under a cap, 12 hours, years from 1 to 275760, odd numbers in Settings, and odd names and notes. I tried double clicks on Delete, Restore and Erase, emptying a table's last page, the print layout, and 1,000 drives (each screen under half a second). For backups, I tried files that were cut short, doubled or a sibling's, and a merge of 150 changes with 40 disagreements answered one by one. For storage, I tried two tabs, a frozen tab, Back to a cached page, refused writes and a damaged record. I found no mistake in the arithmetic of day and night, overlaps or the cap.

Each case below starts with a new log in New York. Drives are from 10 to 11 AM, dry, in light traffic and without help, unless it says otherwise.

### Bugs

**1. A learner who has never left a parking lot is sent onto main roads, or the highway.**
- Input: log one drive, on June 1, 2026, with Parking lot, Smooth stops, Reversing, Bay parking and Intersections. On Progress, press "Another idea" twice.
- Right answer: no main roads yet. README.md says that "darkness, bad weather and busy roads wait for more than a parking lot", and called that proved. Its one exception is a condition that she has already met, and she has met no road but the lot.
- What happened: idea 3 of 4 is "Main roads. The one new thing is main roads. The rest is familiar."
- With Three-point turn and Merging in place of Intersections, idea 3 of 3 is "Highway", with merging. The form accepts both drives without a word. With just Parking lot and Merging, the square "Highway + daylight" under Skills offers that drive too.
- With just Parking lot and Rain, choosing fog or snow as the weather offers a drive in it, though only in the lot.

**2. A drive that was erased for good comes back, with its note, after another tab's failed save.**
- Input: log June 1, 2 and 3, 2026, with the note "Hopeless" on June 3. In tab A, while the browser refuses writes (`refuse(tab, WRITES)` in test/storage.py), change June 3's supervisor to Dad and save. In tab B, which can write, delete June 3 and erase it. Tab B says "Erased the drive of Jun 3, 10:00 AM.", and its backup has no "Hopeless". Let tab A write again, and log a drive there on June 9.
- Right answer: June 3 stays erased. The erasure was stored, and came after the edit. README.md says that all that was entered for it goes from storage and later backups, and that keeping it in a merge's disagreement "is the only way to bring it back".
- What happened: June 3 is a logged drive again, and tab B's next backup has it with "Hopeless". Tab A says only "Saved a drive of 1 h.", twice. If what failed in tab A was deleting June 3, it comes back under Deleted drives, also with its note.

### For the owner to decide

I saw each of these. README.md gives or allows them, but they could hurt a user. Those that lose data come first.

1. **A failed erasure later destroys a restored drive.** Erase June 3 in a tab that can't write, and restore it in another. Logging any drive in the first tab then erases it for good.
2. **Two open forms lose a correction.** One tab changes a drive's end to noon and marks help. Another, whose form was already open, changes only the note. The second save puts back 11 AM and drops the help, with no warning.
3. **A merge can't be undone.** After "Add them" and "Merge" on a sibling's backup, the learner's own earlier backup "has nothing new", and the total keeps the sibling's hours. Each of those drives has to be found and deleted.
4. **A correction to a deleted drive can go unseen.** One phone corrects a drive to 2 h and deletes it. Another deletes it, undoes that and deletes it again. The second phone's backup goes straight in, and only the 1 h version is left to restore.
5. **A correction from before backups carried changes can be replaced.** Any later edit of the uncorrected copy is listed as a correction, such as 2 h back to 1 h, and not as a disagreement.
6. **A damaged record is mentioned only on Progress.** With one of two stored drives cut short, Drives, Print and Settings give no warning. The sheet says "Total of 1 drive", and a new backup silently leaves the other out. An older backup does restore it.
7. **Moving drives to a new town skips the deleted ones.** Delete a drive of June 2 from 8 to 9 PM, and move the log to Detroit. Restored, it earns 38 minutes of night by New York's sun, where Detroit's gives none. The sheet says Detroit, and neither it nor the list of drives shows a drive's town.
8. **A wrong town can be saved without being seen.** Type "London" under Near, meaning Ontario, and press "Save drive". It's saved at London, UK, so 4:30 to 5:30 PM on December 1 is all night. So is 8 to 9 AM that day at "34.05, -118.24", on a device in New York.
9. **A merge that lowers the total can go straight in.** If both parents logged the same drive, the page says "Added 1 drive from the backup.", and the total falls from 1 h to 0. The merge's message doesn't mention the overlap.
10. **One bad try at a hard road makes it the first suggestion.** After a drive in a parking lot, and one on the highway with help, the next drive is the highway, though she has never merged or used a side street.
11. **Squares are ticked for things that weren't done together.** One drive with Side streets, Highway, Heavy traffic and Parallel parking shows "Parallel parking + heavy traffic" as managed alone.
12. **The pace can be impossible on the last day.** At 11:50 PM on the finish date, with 2 h of daylight to go and a cap of 120, Progress says "2 h a week finishes by" that date.

## 2027-01-09, second review, at c4915e5

I looked where the review above didn't, in the released site in Chromium, with real mouse and key presses for the forms. Its two bugs and twelve gaps aren't repeated here. These gave nothing to report:
- **Answers:** 375 drives across all 125 towns, under each night rule, were each within a minute of NOAA's formula for the sun. No drive offered by any of the 193 squares, in 12 random logs, had two unfamiliar conditions. I also opened the sample on every other day of a year, and left the page open past midnight.
- **Input:** every town's name, half-typed dates and times, Escape and Back in the form, "Locate me", the table's search and filters, five browser languages, and typing in a log of 200 drives on a processor slowed six times.
- **Storage:** logs stored by builds from before merging and before erasing, then upgraded and erased from, with a search of the storage afterward. Also a killed browser, a used-up quota, and the site's data cleared under an open tab.
- **Files and paper:** a real download opened twice, and with a byte order mark or CRLF, a backup that raises three questions in a row, and a nine-page PDF printed from a phone's width in dark mode.

Each case below starts with a new log in New York, and drives are from 10 to 11 AM unless it says otherwise.

### Bugs

Both lose saved data without a word, and both need unusual circumstances.

**1. An earlier deletion's Undo destroys a later correction.**
- Input: log June 1, 2026, and delete it. While that Undo is showing, press Restore, change the end to noon, add the note "Ran a stop sign", save, and delete it again. Two messages now say "Deleted the drive of Jun 1, 10:00 AM." Press the lower one's Undo. It lasts 10 seconds, or longer once it has the focus.
- Right answer: the 2 h drive with its note comes back, as it does from Restore, or that Undo does nothing. README.md says that "Undo puts back what was just deleted", and only erasing is meant to remove what was entered for good.
- What happened: the drive is back with 1 h and no note. Deleted drives is empty, the other Undo then does nothing, and the next backup has no "stop sign".
- A shorter way, with two phones: one corrects the drive as above and deletes it. The other deletes it, opens the first one's backup, and presses Undo. Deleted drives showed 2 h and the note, but Undo brings back 1 h and no note. The first phone then lists that loss as a restoration, and not as a disagreement.

**2. After one failed save of the settings, a tab wipes out what another tab saves there.**
- Input: log June 1, 2026, and open Settings in two tabs. In tab A, while the browser refuses writes (`refuse(tab, "setItem")` in test/storage.py), change Total hours to 70 and save. In tab B, save the permit number "P1" and a daily cap of 30. Tab B says "Settings saved.", and the total is 30 min. Let tab A write again, and press "Save settings" there.
- Right answer: 70 hours, "P1" and the cap of 30. README.md says that "settings that one tab saves appear in the others, apart from any field that has been changed there", and tab A changed only the hours.
- What happened: tab A never shows the permit number or the cap, and says "Settings saved." Both are gone from tab B too, and the total is 1 h, with the time beyond the cap credited.
- Opening a backup in tab A, in place of the second save, also wipes out the permit number, while the page says "That backup has nothing new."

### For the owner to decide

I saw each of these. README.md allows them or doesn't say, but they could hurt a user.

1. **Tidying a double on two phones can lose the drive for good.** Both parents log June 1, and swap backups. Each deletes and erases the other's copy, and Dad logs June 5. His backup then lists "1 deletion, erased for good" on Mom's phone, with "1 h before, 1 h after". She can take June 5 only by merging it all, which leaves no June 1, and an earlier backup "has nothing new".
2. **Logging a morning drive can take night credit away unannounced.** With a cap of 60, log June 1 from 10 to 11 PM, which earns 1 h of night. Then log that morning's drive. The form mentions no cap, the page says only "Saved a drive of 1 h.", and night falls to 0.
3. **Damaged settings look like a lost log.** With the stored settings cut short, the page shows the first screen with no warning, and no sign that the drives are still there. "Start the log" brings them back under the new form's requirements, so three drives that earned 1 h 30 min under a cap of 30 now earn 3 h.
4. **A lost minus sign turns daylight into night.** On a device in Sydney, the home "33.87, 151.21" is accepted. Then 6 to 7 PM on December 1 earns 1 h of night, though the sun is up throughout.
5. **A browser can't keep two learners' logs.** The page has no way to start a second one, and copies of the site at /maya/ and /leo/ on one host both show Maya's. README.md doesn't warn of that.
