import browser
import icons { Icon }
import locale
import widgets/combobox
import ../rules/sun { Place }
import ../rules/towns

// A field for a town or for coordinates. `place` is none while the text doesn't name one.
pub view PlacePicker(label: Str, edit place: Place?) {
  var typed: Text = @place?.name else ""
  var has_locating_failed = false
  live device_zone = locale.zone_name() else "UTC"
  live matches = towns.search(@typed, @device_zone)

  fn pick(found: Place) { (@typed, @place) = (found.name, found) }

  // Text that can only mean one place needn't be picked from the list as well.
  fn hear(text: Str) {
    (@typed, @has_locating_failed) = (text, false)
    @place = if @matches is [only] { only } else { none }
  }

  action locate() {
    skip if running

    @has_locating_failed = false
    position = await navigator.geolocation.current_position() catch _ {
      @has_locating_failed = true
      return
    }

    here = position.coords
    if towns.place_at(here.latitude, here.longitude, @device_zone) is some(found) { pick(found) }
  }

  <div class="place">
    <label>
      {label}
      <combobox.Combobox
        text={@typed}
        options={@matches}
        mode={:auto_highlight}
        placeholder="A nearby city, or 44.48, -73.21"
        no_options="Not in the list. Try a larger city, or latitude and longitude."
        on.input={hear(value)}
        on.pick={pick(value)}
      >
        view row(town) { {town.name} }
      </combobox.Combobox>
    </label>
    <button type="button" aria-busy={locate.running} on.click={locate()}>
      <Icon name={icons.locate_fixed}/>
      "Locate me"
    </button>
    if @has_locating_failed {
      <small class="danger" role="alert">
        "The browser didn't give a location. Type a city instead."
      </small>
    }
  </div>
}
