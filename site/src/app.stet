// Milepost, a practice log for a learner driver. This file has the frame around the screens.
import icons { Icon }
import router
import site
import widgets/dialog
import widgets/toasts
import widgets/tooltips
import ./logbook
import ./parts/drive_form
import ./parts/merge_dialog { MergeDialog }
import ./parts/storage_alerts { UnreadAlert, UnstoredAlert }
import ./rules/profile { Profile }
import ./screens/drives { Drives }
import ./screens/overview { Overview }
import ./screens/skills { Skills }
import ./screens/sheet { Sheet }
import ./screens/settings { Settings }
import ./screens/welcome { Welcome }

const config = site.Config { base: "./", permissions: [:feature(:geolocation)] }

// Canceling the question erases nothing.
claim before logbook.erase_drives(_) { dialog.confirm returned true }

table Screen | label: Str | icon: icons.Drawing {
  overview   | "Progress" | icons.route
  drives     | "Drives"   | icons.list
  skills     | "Skills"   | icons.grid_3x3
  sheet      | "Print"    | icons.printer
  settings   | "Settings" | icons.settings
}

// The screen is named in the query, so that any host of plain files can serve every address.
live screen = Screen.from_name(router.query("screen") else "") else Screen.all[0]

view Page() {
  if logbook.is_loading { return }
  if logbook.profile is some(profile) { <Frame profile={profile}/> } else { <Welcome/> }
  <MergeDialog/>
  <dialog.ConfirmDialog/>
  <toasts.ToastList/>
  <tooltips.Tooltips/>
}

view Frame(profile: Profile) {
  <title>"{@screen.label} · Milepost"</title>
  if logbook.is_sample {
    <p class="banner">
      "This is a sample, and changes to it aren't saved."
      <button class="small" on.click={logbook.close_sample()}>"Start your own log"</button>
    </p>
  }
  <div class="shell">
    <header>
      <a class="brand" href="?"><img src="icon.svg" alt=""/>"Milepost"</a>
      <nav>
        for item in Screen.all {
          <a href="?screen={item.name}" aria-current={if item == @screen { "page" }}>
            <Icon name={item.icon}/>
            {item.label}
          </a>
        }
      </nav>
      <div class="row">
        <button
          class="primary"
          disabled={logbook.is_unread}
          on.click={drive_form.open(drive_form.blank_draft(profile.home))}
        >
          <Icon name={icons.plus}/>
          "Log a drive"
        </button>
      </div>
    </header>
    <UnstoredAlert/>
    match @screen {
      :settings => <Settings profile={profile}/>
      _ if logbook.is_unread => <main class="flow"><h1>{@screen.label}</h1><UnreadAlert/></main>
      :overview => <Overview profile={profile}/>
      :drives => <Drives/>
      :skills => <Skills profile={profile}/>
      :sheet => <Sheet profile={profile}/>
    }
  </div>
  <drive_form.DriveDialog/>
}
