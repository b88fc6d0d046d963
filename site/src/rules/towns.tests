import time { Date }
import tzdata
import ./clocks
import ./drive { max_length }
import ./examples { WorldClocks }

test "a town is found whatever its case and accents" {
  expect search("portland", "UTC").map(it => it.name) == ["Portland, ME", "Portland, OR"]
  expect search(" montreal", "UTC").map(it => it.zone) == ["America/Toronto"]
}

test "coordinates are a place, if they're on the globe" {
  expect search("59.914, 10.75", "Europe/Oslo")
    == [Place { name: "59.91, 10.75", latitude: 59.91, longitude: 10.75, zone: "Europe/Oslo" }]
  expect search("95, 10", "UTC").is_empty() and search("NaN, 10", "UTC").is_empty()
}

test "each town's winter clock is within an hour of its longitude" {
  for town in towns {
    zone = tzdata.load(town.zone) else panic("unknown zone")
    winter = Date { year: 2025, month: if town.latitude > 0.0 { 1 } else { 7 }, day: 1 }
    hours = F64(zone.offset_at(winter.start_of_day()).seconds) / 3600.0
    expect hours.is_near(town.longitude / 15.0, 1.0)
  }
}

test "the listed towns suit their zones all year, as do the places that are furthest from theirs"
    with Intl = WorldClocks {} {
  far = search("63.78, -171.74", "America/Nome")
    + search("39.47, 75.99", "Asia/Shanghai")
    + search("1.87, -157.43", "Pacific/Kiritimati")
  now = Date { year: 2027, month: each(1, 7), day: 1 }.start_of_day()
  expect far.size == 3 and (towns + far).all(it => clocks.suits_its_zone(it, now))
}

// A drive that was saved without its `clock_change` goes by the clock on which it began. That's the
// town's own calendar unless the clocks change close to midnight.
test "no listed town changes its clocks so that a drive's minute falls on the wrong day" {
  var changes = 0
  first = Date { year: 2026, month: 1, day: 1 }.start_of_day()
  for name in Set.of(towns.map(it => it.zone)) {
    zone = tzdata.load(name) else panic("unknown zone")
    for half_hour in 0..2 * 24 * 365 {
      start = first + 30m * half_hour
      offset = zone.offset_at(start).seconds
      if zone.offset_at(start + 1m * max_length).seconds == offset { continue }

      changes += 1
      for minute in 0..max_length by 15 {
        moment = start + 1m * minute
        expect time.date(moment + 1s * offset)
          == time.date(moment + 1s * zone.offset_at(moment).seconds)
      }
    }
  }

  expect changes > 0
}
