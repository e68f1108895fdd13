// Makes each voice's sound from sine waves and noise.
import math { tau }
import random
import ./score { Voice }

pub const sample_rate = 44_100

// Fading each end of a sound keeps it from clicking.
const fade_in_seconds = 0.001
const fade_out_seconds = 0.02

table seconds_of(voice: Voice) -> F64 {
  :low_thump                              => 0.5
  :high_thump or :high_bell or :low_bell  => 0.3
  :high_squeak or :low_squeak or :whistle => 0.16
  else                                    => 0.1
}

pub fn samples(voice: Voice) -> List<F32> {
  seconds = seconds_of(voice)
  var rng = random.new(1), last_noise = 0.0, made = List<F32>()
  for i in 0..(seconds * F64(sample_rate)).to_int_clamped() {
    t = F64(i) / F64(sample_rate)
    noise = rng.float()
    fade = min(1.0, min(t / fade_in_seconds, (seconds - t) / fade_out_seconds))

    // The steps between samples of noise have little bass, and so they hiss.
    made.push(F32(fade * wave(voice, t, noise - last_noise)))
    last_noise = noise
  }

  made
}

// A voice's wave `t` seconds after it's struck.
fn wave(voice: Voice, t: F64, hiss: F64) -> F64 {
  match voice {
    :low_thump => thump(t, 58.0, 0.16, hiss)
    :high_thump => thump(t, 84.0, 0.08, hiss)
    :shaker => 0.3 * hiss * (decay(t, 0.028) - decay(t, 0.004))
    :tamborim =>
      0.25 * ring(t, 640.0, 0.03) + 0.12 * ring(t, 1030.0, 0.02) + 0.2 * hiss * decay(t, 0.008)
    :high_bell => bell(t, 880.0)
    :low_bell => bell(t, 698.5)
    :high_squeak => squeak(t, 520.0, 790.0)
    :low_squeak => squeak(t, 440.0, 300.0)
    :clave => 0.36 * ring(t, 2100.0, 0.022) + 0.2 * ring(t, 1050.0, 0.014)
    :beep => 0.22 * ring(t, 1046.5, 0.2)
    :high_beep => 0.22 * ring(t, 1396.9, 0.2)
    :whistle => 0.09 * (tau * 2500.0 * t + 3.0 * (tau * 42.0 * t).sin()).sin() + 0.02 * hiss
    :drip => 0.45 * glide(t, 380.0, 900.0, 0.03).sin() * decay(t, 0.025)
  }
}

// A surdo whose pitch falls as its skin settles. The rattle of the casing carries it on speakers
// that are too small for the bass.
fn thump(t: F64, pitch: F64, ring_time: F64, hiss: F64) -> F64 {
  skin = (1.8 * glide(t, 2.2 * pitch, pitch, 0.02).sin()).tanh() * decay(t, ring_time)
  casing = ring(t, 4.1 * pitch, 0.05) + 0.6 * ring(t, 6.7 * pitch, 0.03) + hiss * decay(t, 0.006)
  0.6 * skin + 0.14 * casing
}

fn bell(t: F64, pitch: F64) -> F64 {
  0.16 * ring(t, pitch, 0.09)
    + 0.07 * ring(t, 2.41 * pitch, 0.05)
    + 0.04 * ring(t, 3.93 * pitch, 0.02)
}

fn squeak(t: F64, from: F64, to: F64) -> F64 {
  angle = glide(t, from, to, 0.05)
  (0.2 * angle.sin() + 0.1 * (2.0 * angle).sin() + 0.04 * (3.0 * angle).sin())
    * (decay(t, 0.12) - decay(t, 0.008))
}

fn decay(t: F64, time: F64) -> F64 { (-t / time).exp() }

fn ring(t: F64, pitch: F64, time: F64) -> F64 { (tau * pitch * t).sin() * decay(t, time) }

// The angle of a wave whose pitch slides from one frequency toward another.
fn glide(t: F64, from: F64, to: F64, time: F64) -> F64 {
  tau * (to * t + (from - to) * time * (1.0 - decay(t, time)))
}
