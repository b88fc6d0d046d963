import widgets/toasts
import ../logbook { Profile }
import ../parts/profile_form { ProfileForm }

pub view Settings(profile: Profile) {
  fn save(changed: Profile) {
    logbook.save_profile(changed)
    toasts.show("Settings saved.", kind: :success)
  }

  <main class="flow narrow">
    <h1>"Settings"</h1>
    <ProfileForm saved={profile} submit_label="Save settings" on.save={save(value)}/>
  </main>
}
