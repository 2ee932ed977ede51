// The present time, to the minute, since that's as fine as the form's fields go.

pub var now = Clock.now().round_down(1m)

task tick {
  loop {
    await sleep(@now + 1m - Clock.now())
    catch_up()
  }
}

// A sleeping device delays the tick, so a time that will be recorded comes from here.
pub fn catch_up() -> ignorable Moment {
  @now = Clock.now().round_down(1m)
  @now
}
