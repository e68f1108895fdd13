// What the browser remembers between visits.
import json { Json }
import storage
import ./rules/ladder { Ladder }
import ./rules/logbook { Entry }
import ./rules/pattern { Pattern }
import ./rules/plan { Plan, SoakBars, Tempo }
import ./rules/rack { Draft, Rack }
import ./rules/report { Report }
import ./rules/soak { soak_lengths }
import ./rules/standing { Standing }

pub data Settings { pattern: Pattern = :pulse, tempo: Tempo = 100, hears_taps: Bool = true }
pub Settings is Json

// The delay that Cottons last measured, from a wash that was played on the pulse.
data Device { delay: i32? = none }
Device is Json

live settings_slot = storage.slot("settings", Settings {})
live ladder_slot = storage.slot("ladder", Ladder())
live rack_slot = storage.slot("programs", Rack())
live log_slot = storage.slot("log", List<Entry>())
live device_slot = storage.slot("device", Device {})

pub live log = @log_slot.value
pub live programs = @rack_slot.value
pub live soaks = @ladder_slot.value

// The program that was chosen may have been changed or deleted since.
pub live settings = Settings {
  ..@settings_slot.value,
  pattern: today(@settings_slot.value.pattern)?.pattern else :pulse,
}

pub live delay = @device_slot.value.delay.map(ms => Int(ms))

pub live next_plan = Plan {
  pattern: @settings.pattern,
  tempo: @settings.tempo,
  soak_bars: soak_bars(@settings.pattern),
}

fn today(part: Pattern) -> Standing? { standing.of(part, @programs, @soaks) }

pub fn soak_bars(part: Pattern) -> SoakBars { today(part)?.soak_bars else soak_lengths[0] }

pub fn choose(chosen: Settings) { @settings_slot.set(chosen) }

// Saves the program and chooses it. Returns false if it's refused.
pub fn keep_program(draft: Draft) -> Bool {
  own = @rack_slot.change(it => it.save(draft)) catch _ { return false }
  choose(Settings { ..@settings, pattern: :own(own) })
  true
}

pub fn delete_program(id: Int) { @rack_slot.change(it => it.delete(id)) }

pub fn keep_delay(measured: Int) { @device_slot.set(Device { delay: i32(measured) }) }

pub fn shorten_soak() { change_soak(@settings.pattern, :shorten) }

pub fn record(round: Report, repeated: Entry?) {
  change_soak(round.plan.pattern, :record(round))
  @log_slot.change(it => logbook.add(edit it, round, repeated: repeated))
}

type SoakChange = record(Report) | shorten

// The soaks are stored under two keys, and only the one that has this program's is written.
fn change_soak(part: Pattern, change: SoakChange) {
  match (part, change) {
    (:own(_), :record(round)) => @rack_slot.change(it => it.record(round))
    (:own(own), :shorten) => @rack_slot.change(it => it.shorten(own.id))
    (_, :record(round)) => @ladder_slot.change(it => it.record(round))
    (_, :shorten) => @ladder_slot.change(it => it.shorten(part))
  }
}
