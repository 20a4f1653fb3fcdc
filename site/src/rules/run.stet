// A run is one go at a step, from its start until its last reading.
import json { Json }
import ./gauge { Amount, Limits }
import ./log { Attempt, Outcome, Reading }
import ./plan { Prompt, Step }

// On the practice clock, a minute passes in a second.
pub type Pace = real | practice

// A soak whose reading is later than this has been left unattended.
pub const grace = 3m

pub type Run {
  pub readonly step: Step,
  pub readonly pace: Pace,
  pub readonly started: Moment,
  pub readonly readings: List<Reading>,
}
  claim @readings.size <= @step.prompts().size
  claim every i in 0..@readings.size { @readings[i].prompt == @step.prompts()[i] }
  claim every reading in @readings { reading.is_good() }
  claim if @step.is_soak() and @pace == :real {
    every reading in @readings { is_on_time(reading, @started) }
  }

pub Run is Json

// The claims hold a soak to this, and the code goes by `grace`. It has its own 3m so that a slip in
// `grace` breaks a proof. A saved run is checked against it too, whenever one is loaded.
pub fn is_on_time(reading: Reading, started: Moment) -> Bool {
  due = started + 1m * Int(reading.prompt.minute)
  due <= reading.at <= due + 3m
}

pub fn Run.new(step: Step, pace: Pace, now: Moment) -> Run {
  Run { step, pace, started: now, readings: [] }
}

// This is none once every reading is in, and for a step that has only a checklist.
pub fn Run.next_prompt(self) -> Prompt? { @step.prompts().get(@readings.size) }

pub fn Run.due_at(self, prompt: Prompt) -> Moment {
  if @pace == :real { return @started + 1m * Int(prompt.minute) }

  // The practice clock stands still at each round of readings, since nobody types that fast.
  match @readings.last_where(reading => reading.prompt.minute < prompt.minute) {
    some(last) => last.at + 1s * (Int(prompt.minute) - last.prompt.minute)
    none => @started
  }
}

pub fn Run.is_waiting(self, now: Moment) -> Bool {
  claim if @pace == :real and @next_prompt() is some(prompt) {
    result == (@step.minutes.size > 1 and now < @started + 1m * Int(prompt.minute))
  }

  @step.is_soak() and @next_prompt() is some(prompt) and now < @due_at(prompt)
}

pub fn Run.is_overdue(self, now: Moment) -> Bool {
  claim if @pace == :real and @next_prompt() is some(prompt) {
    result == (@step.minutes.size > 1 and now > @started + 1m * Int(prompt.minute) + 3m)
  }

  @step.is_soak() and @next_prompt() is some(prompt) and now > @due_at(prompt) + grace
}

// How long is left until the next reading, by this run's own clock.
pub fn Run.time_to_wait(self, now: Moment) -> Duration {
  prompt = @next_prompt() else return 0s
  left = max(@due_at(prompt) - now, 0s)
  if @pace == :real { left } else { left * 60 }
}

// Returns the finished attempt if this reading ends the run, by being bad or by being the last.
pub fn Run.add(edit self, prompt: Prompt, value: Amount, limits: Limits, now: Moment) -> Attempt? {
  proved require @next_prompt() == prompt and not @is_waiting(now)
  proved require if @is_overdue(now) { not limits.allow(value) }

  reading = Reading { prompt, value, limits, at: now }
  if not reading.is_good() {
    return Attempt { ..@ended(:bad_reading), readings: @readings + [reading] }
  }

  @readings.push(reading)
  if @next_prompt() is none { @ended(:passed) } else { none }
}

pub fn Run.ended(self, outcome: Outcome) -> Attempt {
  Attempt { step: @step.number, started: @started, readings: @readings, outcome }
}
