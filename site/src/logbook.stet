// All that the page saves. Other files read it, and change it only through these functions.
import json { Json }
import storage
import ./rules/drive { Drive }
import ./rules/ledger { Line }
import ./rules/progress { Requirements }
import ./rules/sun { Place }

pub data Profile { learner: Text, permit: Text = "", home: Place, required: Requirements }

data Saved { profile: Profile? = none }
Saved is Json

live saved = storage.slot("profile", Saved {}, area: :unsent)
live saved_drives = storage.records<Drive>("drives")

// This is none until the log has been set up.
pub live profile: Profile? = @saved.value.profile
pub live is_loading = @saved_drives.is_loading
pub live drives = @saved_drives.all.values()
pub live lines = tally(@drives)

fn tally(drives: [Drive]) -> List<Line> {
  required = @profile?.required else Requirements {}
  ledger.tally(drives, required.night_rule, required.cap_minutes())
}

pub fn line_if_saved(drive: Drive) -> Line? {
  others = @drives.filter(it => it.id != drive.id)
  tally(others + [drive]).first_where(line => line.drive.id == drive.id)
}

pub fn drives_overlapping(drive: Drive) -> List<Drive> {
  @drives.filter(it => it.id != drive.id and it.overlaps(drive))
}

pub fn save_profile(changed: Profile) { @saved.change(it => it.profile = copy changed) }

// Adds the drive, or replaces the one that has its id.
pub fn save_drive(drive: Drive) { @saved_drives.set(drive.id, drive) }

pub fn remove_drive(id: Str) { @saved_drives.remove(id) }
