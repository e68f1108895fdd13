// The laundry room, with the band on its floor and the player's part on a clothesline.
import ../music/score { Musician }
import ../rules/pattern { Pattern, slots_per_bar, slots_per_beat, syllable }
import ./band
import ./machine { Machine }
import ./pose { Pose }

pub view Room(part: Pattern, pose: Pose) {
  <svg class="room" class.soaking={pose.is_soaking} viewBox="0 0 800 560" aria-hidden="true">
    <Walls/>
    <Band pose={pose}/>
    <g class="flood">
      <path d="M-800 136 q25 -14 50 0 {"t50 0 ".repeat(47)} V560 H-800 Z"/>
    </g>
    <Clothesline part={part} pose={pose}/>
  </svg>
}

// The musicians by themselves, for an <svg> in the room's coordinates.
pub view Band(pose: Pose) {
  <g class="band">
    <Spot musician={:powder} x={76} y={512} pose={pose}>
      <band.Powder is_asleep={pose.is_soaking}/>
    </Spot>
    <Spot musician={:bottles} x={196} y={500} pose={pose}>
      <band.Bottles is_asleep={pose.is_soaking}/>
    </Spot>
    <Spot musician={:machine} x={400} y={520} pose={pose}><Machine pose={pose}/></Spot>
    <Spot musician={:bucket} x={598} y={504} pose={pose}>
      <band.Bucket is_asleep={pose.is_soaking}/>
    </Spot>
    <Spot musician={:duck} x={724} y={522} pose={pose}>
      <band.Duck is_asleep={pose.is_soaking}/>
    </Spot>
  </g>
}

// A musician is drawn standing on the origin. This puts it in its place, and squashes it as it
// plays.
view Spot(musician: Musician, x: Int, y: Int, pose: Pose, children: view()) {
  live squash = pose.bounce(musician) * (if musician == :machine { 0.06 } else { 0.16 })
  live tilt = pose.sway() * (if musician == :machine { 2.0 } else { -6.0 })

  <g transform="translate({x} {y})">
    <ellipse class="shadow" rx={if musician == :machine { 140 } else { 56 }} ry="10"/>
    <g
      data-musician={musician.name}
      transform="rotate({@tilt.to_fixed(2)}) scale({(1.0 + @squash).to_fixed(3)} {(1.0 - @squash).to_fixed(3)})"
    >
      children()
    </g>
  </g>
}

// The wall has blue and white tiles, and the floor has the waves of Copacabana's pavement. They run
// on past each side, for a window that's wide and low.
view Walls() {
  <defs>
    <pattern id="tiles" width="80" height="80" patternUnits="userSpaceOnUse">
      <rect class="tile" width="80" height="80"/>
      <path class="glaze" d="M40 22 q3 15 18 18 q-15 3 -18 18 q-3 -15 -18 -18 q15 -3 18 -18"/>
    </pattern>
    <pattern id="pavement" y="460" width="160" height="40" patternUnits="userSpaceOnUse">
      <rect class="stone" width="160" height="40"/>
      <path class="wave" d="M-80 20 q40 18 80 0 t80 0 t80 0 t80 0"/>
    </pattern>
  </defs>
  <rect x="-800" width="2400" height="460" fill="url(#tiles)"/>
  <rect class="plaster" x="-800" width="2400" height="160"/>
  <rect class="skirting" y="156" x="-800" width="2400" height="6"/>
  <rect y="460" x="-800" width="2400" height="100" fill="url(#pavement)"/>
  <rect class="skirting" y="448" x="-800" width="2400" height="14"/>
}

// One bar of the player's part, with a sock on each stroke.
view Clothesline(part: Pattern, pose: Pose) {
  <path class="line" d="M-800 34 q400 40 800 0 q400 40 800 0 q400 40 800 0"/>
  for slot in 0..slots_per_bar {
    x = 55.0 + 46.0 * F64(slot)
    sag = 20.0 * (1.0 - (x / 400.0 - 1.0).powi(2))
    kick = if pose.sounding_slot == slot { pose.bounce(:socks) } else { 0.0 }
    <g transform="translate({x} {34.0 + sag})">
      <text class="count" class.beat={slot % slots_per_beat == 0} y="-14">{syllable(slot)}</text>
      if part.has_stroke(slot) {
        <g
          class="sock"
          class.sounding={pose.sounding_slot == slot}
          data-slot={slot}
          transform="rotate({-18.0 * kick}) scale({1.0 + 0.2 * kick})"
        >
          <Sock/>
        </g>
      }
    </g>
  }
}

// It hangs from the origin.
pub view Sock() {
  <path class="wool" d="M-10 2 h20 v30 l11 8 a9 9 0 0 1 -10 15 l-16 -11 q-5 -4 -5 -10 Z"/>
  <path class="cuff" d="M-10 2 h20 v11 h-20 Z"/>
  <rect class="peg" x="-3" y="-7" width="6" height="15" rx="2"/>
}
