// During a soak she's watching the board and not the page, so it calls her by a chime and its
// title.
import browser
import ../state/bench
import ../state/timers

live demand: Text? = match bench.sheet.bench {
  :awaiting_power_off(_) => "Power off"
  :running(run) if run.step.is_soak() and not run.is_waiting(timers.now) => "Readings due"
  else => none
}

var audio: AudioContext? = none

pub view Attention() {
  task keep_chiming {
    run while @demand is not none
    restart on @demand

    loop {
      chime(if bench.sheet.bench is :running(_) { 880.0 } else { 440.0 })
      await sleep(30s)
    }
  }

  <title>"{@demand.map(it => "{it} · ") else ""}First Power-Up Record"</title>
}

fn chime(frequency: F64) {
  // A context that's made before the page has been clicked would stay silent.
  if not navigator.user_activation.has_been_active { return }
  if @audio is none and window.supports("AudioContext") { @audio = AudioContext() }
  context = @audio else return
  start = context.current_time
  tone = OscillatorNode(context, frequency: frequency, type: :triangle)
  volume = GainNode(context)
  volume.gain.set_value_at_time(0.2, start)
  volume.gain.exponential_ramp_to_value_at_time(0.001, start + 0.8)
  tone.connect(volume)
  volume.connect(context.destination)
  tone.start(start)
  tone.stop(start + 0.8)
}
