// What the band is playing now, and the taps that go with it.
import browser
import ./music/show { Show }
import ./music/speaker { Speaker }
import ./rules/delay
import ./rules/logbook { Entry }
import ./rules/pattern { slots_per_beat }
import ./rules/plan { Plan }
import ./rules/report { Outcome }
import ./saved

pub type Setback = no_sound | page_hidden

pub var current: Show? = none
pub var time = 0
pub var setback: Setback? = none

// How the latest round went.
pub var outcome: Outcome? = none

pub live is_in_round = @current?.kind == :round

// When the show's time 0 is heard, on the events' clock. It's none until the sound has started.
var origin: F64? = none
var taps: List<Int> = []

// The saved delay as the latest round began. Another tab may have saved a new one since.
pub var known_delay: Int? = none

// The program's own soak as the latest round began. A round from the log may have had another.
pub var own_soak = 0

// However a round is started, its silence has been earned.
tested claim if @current is some(playing) and playing.kind == :round {
  playing.plan.soak_bars <= @own_soak
}

// `repeated` is the log's entry, if this is a round that's being played again.
pub action perform(next: Show, repeated: Entry? = none) {
  restart if running

  clear_stage()
  @current = next
  @time = next.start - 1
  @setback = none
  if next.kind == :round {
    @outcome = none
    @known_delay = saved.delay
    @own_soak = saved.soak_bars(next.plan.pattern)
  }

  :playing(wait) = await Speaker.play(next.notes, next.start) else {
    clear_stage()
    @setback = :no_sound
    return
  }

  heard_at = window.performance.now() + wait - F64(next.start)
  @origin = heard_at
  while @time < next.end or (next.kind == :round and is_still_tapping(next.plan)) {
    @time = elapsed(heard_at, await Window.next_frame())
  }

  if next.kind == :round { finish_round(next.plan, repeated) }
  clear_stage()
}

pub fn stop() {
  perform.stop()
  clear_stage()
}

fn clear_stage() {
  Speaker.hush()
  @current = none
  @origin = none
  @taps = []
}

// A tap is timed by its event, since a busy page may run the handler much later.
pub fn tap(time_stamp: F64) {
  if @origin is some(origin) { @taps.push(elapsed(origin, time_stamp)) }
  if saved.settings.hears_taps { Speaker.strike(:drip) }
}

fn elapsed(from: F64, to: F64) -> Int { (to - from).round().to_int_clamped() }

// The report waits for a lull, or its buttons would come up under a finger that's still drumming.
// A lull is half as long again as the part's longest rest, or as a beat.
fn is_still_tapping(plan: Plan) -> Bool {
  lull = max(plan.pattern.longest_gap(), slots_per_beat) * 3 / 2
  @taps.last() is some(latest) and @time - latest < plan.time_of(lull)
}

fn finish_round(plan: Plan, repeated: Entry?) {
  @outcome = report.analyze(plan, @taps, @known_delay else delay.usual_delay)
  some(:measured(measured)) = @outcome else return
  saved.record(measured, repeated)
  if delay.is_trusted(plan, @taps, measured.delay) { saved.keep_delay(measured.delay) }
}

// A hidden page gets no frames and no taps.
task stop_when_hidden {
  run while @current is not none

  loop {
    await Window.wait_for(["visibilitychange"])
    if Window.is_visible() { continue }
    if @is_in_round { @setback = :page_hidden }
    stop()
  }
}
