// What the browser remembers between visits.
import json { Json }
import storage
import ./rules/ladder { Ladder }
import ./rules/logbook { Entry }
import ./rules/pattern { Pattern }
import ./rules/plan { Plan, SoakBars, Tempo }
import ./rules/report { Report }

pub data Settings { pattern: Pattern = :pulse, tempo: Tempo = 100, hears_taps: Bool = true }
pub Settings is Json

// The delay that Cottons last measured, from a wash that was played on the pulse.
data Device { delay: i32? = none }
Device is Json

live settings_slot = storage.slot("settings", Settings {})
live ladder_slot = storage.slot("ladder", Ladder())
live log_slot = storage.slot("log", List<Entry>())
live device_slot = storage.slot("device", Device {})

pub live log = @log_slot.value
pub live settings = @settings_slot.value
pub live delay = @device_slot.value.delay.map(ms => Int(ms))

pub live next_plan = Plan {
  pattern: @settings.pattern,
  tempo: @settings.tempo,
  soak_bars: soak_bars(@settings.pattern),
}

pub fn soak_bars(part: Pattern) -> SoakBars { @ladder_slot.value.bars(part) }

pub fn choose(chosen: Settings) { @settings_slot.set(chosen) }

pub fn keep_delay(measured: Int) { @device_slot.set(Device { delay: i32(measured) }) }

pub fn shorten_soak() {
  chosen = @settings.pattern
  @ladder_slot.change(it => it.shorten(chosen))
}

pub fn record(round: Report) {
  @ladder_slot.change(it => it.record(round))
  @log_slot.change(it => logbook.add(edit it, round))
}
