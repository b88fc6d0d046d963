import time { Date }
import tzdata

test "a town is found whatever its case and accents" {
  expect search("portland", "UTC").map(it => it.name) == ["Portland, ME", "Portland, OR"]
  expect search(" montreal", "UTC").map(it => it.zone) == ["America/Toronto"]
}

test "coordinates are a place, if they're on the globe" {
  expect search("59.914, 10.75", "Europe/Oslo")
    == [Place { name: "59.91, 10.75", latitude: 59.91, longitude: 10.75, zone: "Europe/Oslo" }]
  expect search("95, 10", "UTC").is_empty() and search("NaN, 10", "UTC").is_empty()
}

test "each town's winter clock is within an hour of its longitude" {
  for town in towns {
    zone = tzdata.load(town.zone) else panic("unknown zone")
    winter = Date { year: 2025, month: if town.latitude > 0.0 { 1 } else { 7 }, day: 1 }
    hours = F64(zone.offset_at(winter.start_of_day()).seconds) / 3600.0
    expect hours.is_near(town.longitude / 15.0, 1.0)
  }
}
