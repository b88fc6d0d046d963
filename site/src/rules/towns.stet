// Finds a place from what someone types, without asking any server.
import text_search
import ./sun { Latitude, Longitude, Place }

const max_matches = 8

// Each line has a name, a latitude, a longitude and a time zone.
const town_file: Str = embed "towns.txt"

pub const towns: List<Place> = town_file.lines().map(line => read_town(line) else panic("bad town"))

fn read_town(line: Str) -> Place? {
  [name, latitude, longitude, zone] = line.split('|').list() else return none
  place = try place_at(try latitude.to_float(), try longitude.to_float(), zone)
  Place { ..place, name }
}

// Two decimals are within a few seconds of the right sunset, and don't give away a house.
pub fn place_at(latitude: F64, longitude: F64, zone: Str) -> Place? {
  Place {
    name: "{latitude.to_fixed(2)}, {longitude.to_fixed(2)}",
    latitude: try Latitude.of(latitude.round_to(2)),
    longitude: try Longitude.of(longitude.round_to(2)),
    zone,
  }
}

fn read_coordinates(typed: Str, zone: Str) -> Place? {
  (latitude, some(longitude)) = typed.cut(',') else return none
  place_at(try latitude.trim().to_float(), try longitude.trim().to_float(), zone)
}

// Coordinates, such as "44.5, -73.2", are taken to be in the device's own time zone.
pub fn search(typed: Str, device_zone: Str) -> List<Place> {
  if read_coordinates(typed, device_zone) is some(place) { return [place] }

  var found = towns.filter(town => text_search.contains(town.name, typed.trim()))
  found.truncate(max_matches)
  found
}
