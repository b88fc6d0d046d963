import browser
import icons { Icon }
import locale
import widgets/combobox
import ../rules/clocks { suits_its_zone }
import ../rules/sun { Place }
import ../rules/towns
import ../today

const unlisted = "Not in the list. Try a larger city, or latitude and longitude."
const too_far = "That's too far from this device's time zone. Check any minus sign, or type a city."

// A field for a town or for coordinates. `place` is none while the text doesn't name one.
pub view PlacePicker(label: Str, edit place: Place?) {
  var typed: Text? = none  // What's being typed, until it gives way to the place's own name.
  var locating_problem: Text? = none
  live device_zone = locale.zone_name() else "UTC"
  live shown: Text = @typed else @place?.name else ""
  live found = towns.search(@shown, @device_zone)
  live matches = @found.filter(it => suits_its_zone(it, today.now))

  fn pick(picked: Place) { (@typed, @place) = (none, picked) }

  // Text that can only mean one place needn't be picked from the list as well.
  fn hear(text: Str) {
    (@typed, @locating_problem) = (text, none)
    @place = if @matches is [only] { only } else { none }
  }

  action locate() {
    skip if running

    @locating_problem = none
    position = await navigator.geolocation.current_position() catch _ {
      @locating_problem = "The browser didn't give a location. Type a city instead."
      return
    }

    here =
      towns.place_at(position.coords.latitude, position.coords.longitude, @device_zone) else return
    if suits_its_zone(here, today.now) {
      pick(here)
    } else {
      @locating_problem = "This device's time zone doesn't match where it is. Type a city instead."
    }
  }

  <div class="place">
    <label>
      {label}
      <combobox.Combobox
        text={@shown}
        options={@matches}
        mode={:auto_highlight}
        placeholder="A nearby city, or 44.48, -73.21"
        no_options={if @found.is_empty() { unlisted } else { too_far }}
        on.input={hear(value)}
        on.pick={pick(value)}
        on.blur={if @place is not none { @typed = none }}
      >
        view row(town) { {town.name} }
      </combobox.Combobox>
    </label>
    <button type="button" aria-busy={locate.running} on.click={locate()}>
      <Icon name={icons.locate_fixed}/>
      "Locate me"
    </button>
    if @locating_problem is some(problem) { <small class="danger" role="alert">{problem}</small> }
  </div>
}
