// All that the page saves. Other files read it, and change it only through these functions.
import json { Json }
import storage
import ./rules/progress { Requirements }
import ./rules/sun { Place }

pub data Profile { learner: Text, permit: Text = "", home: Place, required: Requirements }

data Saved { profile: Profile? = none }
Saved is Json

live saved = storage.slot("profile", Saved {}, area: :unsent)

// This is none until the log has been set up.
pub live profile: Profile? = @saved.value.profile

pub fn save_profile(changed: Profile) { @saved.change(it => it.profile = copy changed) }
