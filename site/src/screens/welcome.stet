import icons { Icon }
import ../logbook
import ../parts/backup
import ../parts/journey { Journey }
import ../parts/profile_form { ProfileForm }
import ../parts/storage_alerts { UnreadAlert }
import ../rules/sample
import ../today

pub view Welcome() {
  <main class="welcome">
    <div class="pitch">
      <p class="brand"><img src="icon.svg" alt=""/>"Milepost"</p>
      <UnreadAlert/>
      <h1>"Make the hours cover more than the trip to school."</h1>
      <ul>
        <li>
          <Icon name={icons.sun_moon}/>"Log a drive, and the sun divides it into day and night."
        </li>
        <li><Icon name={icons.signpost}/>"Get a next drive that adds just one new thing."</li>
        <li>
          <Icon name={icons.signature}/>"Print a log to sign. There's no account and no server."
        </li>
      </ul>
      <Journey percent={38}>
        <button class="sample" on.click={logbook.open_sample(today.at(sample.home).date())}>
          "Look around a sample log"
          <Icon name={icons.arrow_right}/>
        </button>
      </Journey>
      if not logbook.is_unread {
        <div class="row">
          <span class="muted">"Have a log on another device?"</span><backup.OpenButton/>
        </div>
      }
    </div>
    <ProfileForm saved={none} submit_label="Start the log" on.save={logbook.save_profile(value)}/>
  </main>
}
