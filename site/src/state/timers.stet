// The page's clock, and the interruptions that it notices by itself.
import ./bench

// It's kept up to date only while a soak is running.
pub var now = Clock.now()
var opened_at = Clock.now()

// Brings `now` up to date, so that a soak that begins at this moment is drawn from its start.
pub fn read_clock() -> Moment {
  @now = Clock.now()
  @now
}

task keep_time {
  run while bench.sheet.run()?.step.is_soak() == true

  loop {
    @now = Clock.now()
    await sleep(if bench.is_practice { 100ms } else { 1s })
  }
}

task end_unattended_soak {
  restart on @now

  if bench.sheet.run()?.is_overdue(@now) == true { bench.perform([:interrupt(:reading_missed)]) }
}

// There's no knowing what happened on the bench while the page was closed.
task end_abandoned_run {
  if bench.sheet.run() is not none { bench.perform([:interrupt(:page_reopened)]) }
}

// After a crash, the latest save comes back a moment after the page has opened.
pub fn catch_up() {
  if bench.sheet.run() is some(run) and run.started < @opened_at {
    bench.perform([:interrupt(:page_reopened)])
  }
}
