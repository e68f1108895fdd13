// What the browser remembers between visits.
import json { Json }
import storage
import ./rules/ladder { Ladder, soak_lengths }
import ./rules/logbook { Entry }
import ./rules/pattern { Pattern }
import ./rules/plan { Plan, SoakBars, Tempo }
import ./rules/rack { Draft, Rack }
import ./rules/report { Report }

pub data Settings { pattern: Pattern = :pulse, tempo: Tempo = 100, hears_taps: Bool = true }
pub Settings is Json

// The delay that Cottons last measured, from a wash that was played on the pulse.
data Device { delay: i32? = none }
Device is Json

live settings_slot = storage.slot("settings", Settings {})
live ladder_slot = storage.slot("ladder", Ladder())
live rack_slot = storage.slot("programs", Rack())
live log_slot = storage.slot("log", List<Entry>())
live device_slot = storage.slot("device", Device {})

pub live log = @log_slot.value
pub live programs = @rack_slot.value
pub live soaks = @ladder_slot.value

pub live settings = Settings {
  ..@settings_slot.value,
  pattern: latest(@settings_slot.value.pattern),
}

pub live delay = @device_slot.value.delay.map(ms => Int(ms))

pub live next_plan = Plan {
  pattern: @settings.pattern,
  tempo: @settings.tempo,
  soak_bars: soak_bars(@settings.pattern),
}

// The program that was chosen may have been changed or deleted since.
fn latest(chosen: Pattern) -> Pattern {
  :own(own) = chosen else return chosen
  :own(@programs.find(own.id) else return :pulse)
}

pub fn soak_bars(part: Pattern) -> SoakBars {
  match part {
    :own(own) => @programs.bars(own.id) else soak_lengths[0]
    else => @soaks.bars(part)
  }
}

pub fn choose(chosen: Settings) { @settings_slot.set(chosen) }

// Saves the program and chooses it. Returns false if it's refused.
pub fn keep_program(draft: Draft) -> Bool {
  own = @rack_slot.change(it => it.save(draft)) catch _ { return false }
  choose(Settings { ..@settings, pattern: :own(own) })
  true
}

pub fn delete_program(id: Int) { @rack_slot.change(it => it.delete(id)) }

pub fn keep_delay(measured: Int) { @device_slot.set(Device { delay: i32(measured) }) }

pub fn shorten_soak() {
  chosen = @settings.pattern
  match chosen {
    :own(own) => @rack_slot.change(it => it.shorten(own.id))
    else => @ladder_slot.change(it => it.shorten(chosen))
  }
}

pub fn record(round: Report, repeated: Entry?) {
  match round.plan.pattern {
    :own(_) => @rack_slot.change(it => it.record(round))
    else => @ladder_slot.change(it => it.record(round))
  }

  @log_slot.change(it => logbook.add(edit it, round, repeated: repeated))
}
