import widgets/toasts
import ../logbook { Profile }
import ../parts/backup
import ../parts/profile_form { ProfileForm }

pub view Settings(profile: Profile) {
  fn save(changed: Profile) {
    logbook.save_profile(changed)
    toasts.show("Settings saved.", kind: :success)
  }

  <main class="flow narrow">
    <h1>"Settings"</h1>
    <ProfileForm saved={profile} submit_label="Save settings" on.save={save(value)}/>
    if not logbook.is_sample {
      <section class="panel">
        <hgroup>
          <h2>"Backups"</h2>
          <p>
            "The log is kept only in this browser, so download a copy now and then. "
            "Opening one adds the drives that are missing here, which also merges two devices' logs."
          </p>
        </hgroup>
        <div class="row"><backup.DownloadButton profile={profile}/><backup.OpenButton/></div>
      </section>
    }
  </main>
}
