// The present moment, kept fresh for a page that's left open.
import ./rules/clocks
import ./rules/moments { Stamp }
import ./rules/sun { Place }

pub var now = Clock.now()

task tick {
  loop {
    await sleep(1m)
    @now = Clock.now()
  }
}

pub fn at(place: Place) -> Stamp {
  clocks.stamp(@now, place.zone) else panic("the browser doesn't know the home's time zone")
}
