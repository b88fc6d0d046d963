// The cells that the tables of logged and of deleted drives share.
import icons { Icon }
import locale
import ../rules/conditions { Condition }
import ../rules/drive { Drive }
import ./words

pub view When(drive: Drive, children: view() = view() {}) {
  <div class="when">
    <strong>{locale.date(drive.start.date())}</strong>
    <small class="muted">{words.times(drive)}</small>
    children()
  </div>
}

pub view Practice(drive: Drive) {
  <div class="tags">
    for condition in practiced(drive) {
      is_helped = drive.helped.has(condition)
      <span class="tag" class.helped={is_helped}>
        {condition.label}
        if is_helped {
          <Icon name={icons.hand}/> <span class="sr-only">", with help"</span>
        }
      </span>
    }
    if not drive.notes.is_empty() { <small class="muted">{drive.notes}</small> }
  </div>
}

pub fn practiced(drive: Drive) -> List<Condition> {
  Condition.all.filter(it => it.is_difficulty() and (drive.met.has(it) or drive.helped.has(it)))
}
