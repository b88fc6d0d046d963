import widgets/dialog
import widgets/toasts
import ../logbook
import ../parts/backup
import ../parts/profile_form { ProfileForm }
import ../parts/storage_alerts { UnreadAlert }
import ../parts/words
import ../rules/drive_draft { DriveDraft }
import ../rules/profile { Profile }
import ../rules/sun { Place }

pub view Settings(profile: Profile) {
  fn save(changed: Profile) {
    if changed.home != profile.home { offer_to_move_drives(profile.home, changed.home) }
    logbook.save_profile(changed)
    if logbook.is_profile_stored { toasts.show("Settings saved.", kind: :success) }
  }

  <main class="flow narrow settings">
    <h1>"Settings"</h1>
    <UnreadAlert/>
    <ProfileForm saved={profile} submit_label="Save settings" on.save={save(value)}/>
    if not logbook.is_sample and not logbook.is_unread {
      <section class="panel">
        <hgroup>
          <h2>"Backups"</h2>
          <p>
            "The log is kept only in this browser, so download a copy now and then. "
            "Opening one from another device brings its new drives, corrections, deletions and settings."
          </p>
        </hgroup>
        <div class="row"><backup.DownloadButton profile={profile}/><backup.OpenButton/></div>
      </section>
    }
  </main>
}

// Each drive keeps its own town. That's right if the family has moved, but not if the town was a
// mistake, and only they know which.
action offer_to_move_drives(from: Place, to: Place) {
  queue if running

  count = logbook.drives.count(drive => drive.place == from)
  if count == 0 { return }

  question = "Move {count.with_noun("drive", "drives")} from {from.name} to {to.name}?"
  detail = "Do this if the old town was a mistake. The clock times stay, and day and night are worked out again."
  if not await dialog.confirm(
    question,
    detail: detail,
    accept: "Move",
    decline: "Leave as logged",
  ) {
    return
  }

  for drive in logbook.drives.filter(it => it.place == from) {
    moved = DriveDraft { ..DriveDraft.of(drive), place: to }.finish(Clock.now()) catch problem {
      toasts.show(words.sentence_about(drive, "wasn't moved. {problem.message}"), kind: :warning)
      continue
    }

    logbook.save_drive(moved)
  }
}
