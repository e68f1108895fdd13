// Goes from the taps of a round to all that the page says about it. These are the steps:
//
// 1. Guess the device's delay (guess.stet), measure it on the wash (delay.stet) and take it out.
// 2. Match the taps to strokes, following any slips (tally.stet, matching.stet).
// 3. If the playing is too uneven for a slip (roughness.stet), match them again without any.
// 4. See which of the anchor's strokes leaned in the wash (delay.stet), and whether a swing changed
//    as the band stopped (swing.stet).
// 5. Split the silence's errors into drift, lilt and wobble (timing.stet).
// 6. Work out which strokes were missed, and whether the player stopped early.
//
// steadiness.stet then judges the report.
import ./delay
import ./guess
import ./median { is_shifted, sorting_shifts }
import ./pattern { slots_per_bar, slots_per_beat }
import ./plan { Plan, ms_per_minute }
import ./roughness
import ./slips { Slips }
import ./swing
import ./tally { Hit, Tally }
import ./timing { Split, Timing }

// `hits` has every matched tap, with the band or alone. The silence's strokes were due up to the
// slot `cut_off`, and `missed` has the slots of those that weren't tapped. `strays` has the times
// of its unmatched taps. The delay has been taken out of them all. `known_delay` is what the device
// was known to have as the round began.
//
// Other files can't make or change one, so every report has come from `analyze`.
pub type Report {
  pub readonly plan: Plan,
  pub readonly delay: Int,
  pub readonly known_delay: Int,
  pub readonly hits: List<Hit>,
  pub readonly timing: Timing,
  pub readonly cut_off: Int,
  pub readonly missed: List<Int>,
  pub readonly strays: List<Int>,
  pub readonly has_stopped_early: Bool,
}
  // Each hit has a stroke of the part to itself, and those of the silence are the ones analyzed.
  claim tally.are_in_order(@hits) and every hit in @hits { @plan.pattern.has_stroke(hit.slot) }
  claim timing.are_splits_of(@timing.splits, @hits.filter(hit => @plan.is_in_soak(hit.slot)))
  // Each stroke of the silence that was due is either tapped or missed.
  claim are_untapped(@missed, @plan, @hits, @cut_off)
  // A stroke is always due if a later one was tapped.
  claim every hit in @hits {
    if @plan.is_in_soak(hit.slot) { hit.slot < @cut_off }
  }

pub spec fn are_untapped(missed: [Int], plan: Plan, hits: [Hit], cut_off: Int) -> Bool {
  pattern.is_ascending(missed) and every slot: Int {
    missed.has(slot)
      == (plan.is_in_soak(slot)
        and plan.pattern.has_stroke(slot)
        and slot < cut_off
        and every hit in hits { hit.slot != slot })
  }
}

pub type Outcome = measured(Report) | quiet_wash | quiet_soak

// `taps` are times in any order. `known_delay` is what this device has shown before.
pub fn analyze(plan: Plan, taps: [Int], known_delay: Int = delay.usual_delay) -> Outcome {
  claim if result is :measured(report) { report.plan == plan and report.accounts_for(taps) }
  claim if result is :measured(report) { report.is_cut_off_fairly() }
  claim if result is :measured(report) { report.known_delay == known_delay }
  claim if result is :measured(report) {
    report.has_stopped_early == every tap in taps { not plan.is_in_last_bar(tap - report.delay) }
  }

  sorted = taps.sorted()
  late = delay.measure(plan, sorted, known_delay) else return :quiet_wash

  // Once the band is back the player falls in with it, so those taps say nothing of their pulse.
  times = tally.counted(plan, sorted, late, :spin)
  proof permutation_map(sorted, taps, tap => tap - late)
  proof tally.last_bar_is_counted(plan, taps, late, times)
  :measured(report_on(plan, times, late, known_delay) else return :quiet_soak)
}

// Each tap of the silence is one hit or one stray, and the silence has no others.
pub spec fn Report.accounts_for(self, taps: [Int]) -> Bool {
  is_permutation(@silent_hits() + @strays, @plan.in_silence(taps.map(tap => tap - @delay)))
}

// Outside Cottons, the round's own delay is more than a sixteenth from the device's.
pub spec fn Report.is_off_the_socks(self) -> Bool {
  @plan.pattern != :pulse and (@delay - @known_delay).abs() > @plan.due(1)
}

// When the hits that fell in the silence were tapped, whichever strokes they were for.
pub spec fn Report.silent_hits(self) -> [Int] {
  @plan.in_silence(@hits.map(hit => hit.time(@plan)))
}

// A stroke is only excused if the drift would have put it within a slot of the band's return.
pub spec fn Report.is_cut_off_fairly(self) -> Bool {
  spin = @plan.first_slot(:spin)
  @cut_off == spin
    or @cut_off >= 0
      and @plan.due(@cut_off) + whole_ms(@furthest()) >= @plan.due(spin) - @plan.due(1)
}

fn report_on(plan: Plan, times: [Int], late: Int, known_delay: Int) -> Report? {
  claim if result is some(report) {
    report.plan == plan and report.delay == late and report.is_cut_off_fairly()
  }

  claim if result is some(report) { report.known_delay == known_delay }
  claim if result is some(report) {
    report.has_stopped_early == every time in times { not plan.is_in_last_bar(time) }
  }

  claim if result is some(report) {
    is_permutation(report.silent_hits() + report.strays, plan.in_silence(times))
  }

  (Tally { hits, strays }, slips) = match_round(plan, times)
  alone = hits.filter(hit => plan.is_in_soak(hit.slot))
  known_apart = delay.leaning_anchors(plan, hits)
  shared_lean = swing.beat_lean(plan, hits, known_apart, slips)
  parts =
    try timing.separate(plan, alone, slips, shared_lean: shared_lean, known_apart: known_apart)

  last_bar = plan.time_of(plan.first_slot(:spin) - slots_per_bar)
  has_stopped_early = not times.any(time => last_bar <= time < plan.start_of(:spin))
  cut_off = first_unreached(plan, parts, has_stopped_early)
  prove tally.are_in_order(alone)
  prove every hit in alone { hit.slot <= last_split(parts).slot < cut_off }

  Report {
    plan,
    delay: late,
    known_delay,
    hits,
    timing: parts,
    cut_off,
    missed: untapped(plan, hits, cut_off),
    strays: strays.filter(time => plan.start_of(:soak) <= time < plan.start_of(:spin)),
    has_stopped_early,
  }
}

// Heavy wobble passes for slips, so a round that has it is read again without any.
fn match_round(plan: Plan, times: [Int]) -> (Tally, Slips) {
  with_slips = tally.sort_out(plan, times, :followed)
  if not roughness.hides_slips(plan, with_slips) { return (with_slips, :followed) }
  (tally.sort_out(plan, times, :ignored), :ignored)
}

fn untapped(plan: Plan, hits: [Hit], cut_off: Int) -> List<Int> {
  claim are_untapped(result, plan, hits, cut_off)

  plan.strokes(:soak, :spin).filter(slot => slot < cut_off and hits.all(hit => hit.slot != slot))
}

// Someone who drags is cut off by the band, and hasn't missed the strokes that they didn't reach.
// The margin is for wobble, and is too short to excuse a stroke of someone who's in time.
fn first_unreached(plan: Plan, parts: Timing, has_stopped_early: Bool) -> Int {
  ends_late = plan.pattern.has_stroke(slots_per_bar - 1)
  margin = if ends_late { plan.time_of(1) / 2 } else { min(plan.gap() / 2, plan.time_of(1)) }
  deadline = plan.start_of(:spin) - margin

  // Nobody is excused by more drift than they're judged on.
  judged = whole_ms(furthest_drift(plan, parts, has_stopped_early))
  plan.strokes(:soak, :spin).first_where(slot => {
    slot > last_split(parts).slot
      and plan.time_of(slot) + min(whole_ms(drift_beyond(parts, slot)), judged) >= deadline
  }) else plan.first_slot(:spin)
}

pub fn whole_ms(time: F64) -> Int {
  time.round().to_int() else panic("a round's figures are finite")
}

fn last_split(parts: Timing) -> Split { parts.splits.last() else panic("a timing has hits") }

// Where the player's pulse was heading after their last tap.
fn drift_beyond(parts: Timing, slot: Int) -> F64 {
  last = last_split(parts)
  last.drift + parts.heading * F64(slot - last.slot)
}

// The right rhythm in the wrong place, such as offbeats on the beat, looks just like another delay.
// Only the pulse has no wrong place, so the other parts have to agree with what it measured.
pub fn Report.counts(self) -> Bool {
  claim result == not @is_off_the_socks()

  @plan.pattern == :pulse or (@delay - @known_delay).abs() <= @plan.time_of(1)
}

// How many milliseconds late the player's pulse was for the band's return, if they played up to it.
pub fn Report.landing(self) -> F64? {
  if @has_stopped_early { return none }
  drift_beyond(@timing, @plan.first_slot(:spin))
}

// The silence's last tap that was matched.
pub fn Report.last_tap(self) -> Split { last_split(@timing) }

// The furthest that their pulse got from the band's, either way.
pub fn Report.furthest(self) -> F64 { furthest_drift(@plan, @timing, @has_stopped_early) }

fn furthest_drift(plan: Plan, parts: Timing, has_stopped_early: Bool) -> F64 {
  at_taps = parts.splits.map(split => split.drift.abs()).max() else 0.0
  if has_stopped_early { return at_taps }
  max(drift_beyond(parts, plan.first_slot(:spin)).abs(), at_taps)
}

// How many milliseconds the player's beat lasted in the silence.
pub fn Report.beat(self) -> F64 {
  F64(ms_per_minute) / F64(@plan.tempo) + @timing.slope * F64(slots_per_beat)
}

pub fn Report.tempo(self) -> F64 { F64(ms_per_minute) / @beat() }

pub fn Report.strokes_due(self) -> Int { @timing.splits.size + @missed.size }

// Delay every tap by the same amount, and all of it goes to the report's delay. The matches, the
// drift and every other figure stay just as they were, however rough the playing is.
pub proof fn delay_is_never_drift(
  plan: Plan,
  taps: [Int],
  delayed: [Int],
  extra: Int,
  known_delay: Int,
) {
  require is_shifted(taps, delayed, extra)
  require analyze(plan, taps, known_delay) returns _, analyze(plan, delayed, known_delay) returns _
  require guess.stays_in_span(plan, taps.sorted(), delayed.sorted(), extra, known_delay)

  claim match (analyze(plan, taps, known_delay), analyze(plan, delayed, known_delay)) {
    (:measured(plain), :measured(late)) =>
      late.delay == plain.delay + extra and identical(late, Report { ..plain, delay: late.delay })
    (plain, late) => identical(plain, late)
  }

  sorting_shifts(taps, delayed, extra)
  guess.guess_shifts(plan, taps.sorted(), delayed.sorted(), extra, known_delay)
  delay.measure_shifts(plan, taps.sorted(), delayed.sorted(), extra, known_delay)
  if delay.measure(plan, taps.sorted(), known_delay) is some(short)
      and delay.measure(plan, delayed.sorted(), known_delay) is some(long) {
    tally.counted_alike(plan, taps.sorted(), short, delayed.sorted(), long, :spin)
  }
}
