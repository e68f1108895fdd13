// The bandleader. It stands on the origin, and takes its outline from the group that it's in.
import ./band { Eyes }
import ./pose { Pose }

pub view Machine(pose: Pose) {
  <Headdress spread={17.0 + 3.0 * pose.bounce(:machine)}/>
  <path class="rubber" d="M-92 -14 h36 v14 h-36 Z M56 -14 h36 v14 h-36 Z"/>
  <rect class="enamel" x="-118" y="-296" width="236" height="284" rx="24"/>
  <path class="panel" d="M-118 -244 v-28 a24 24 0 0 1 24 -24 h188 a24 24 0 0 1 24 24 v28 Z"/>
  <rect class="rubber" x="-54" y="-285" width="108" height="30" rx="7"/>
  <text class="display" y="-263">{pose.display}</text>
  <circle class="lamp" cx="-86" cy="-270" r="8"/>
  <g transform="translate(86 -270) rotate({40.0 * pose.sway()})">
    <circle class="enamel" r="14"/>
    <path d="M0 0 v-13"/>
  </g>
  <g transform="translate(0 -214) scale(2)" stroke-width="2">
    <Eyes apart={24} is_asleep={pose.is_soaking}/>
  </g>
  <ellipse class="cheek" cx="-86" cy="-182" rx="15" ry="9"/>
  <ellipse class="cheek" cx="86" cy="-182" rx="15" ry="9"/>
  <Porthole turn={pose.drum_degrees()}/>
}

// `spread` is the angle between two feathers.
view Headdress(spread: F64) {
  for feather in [-4, 4, -3, 3, -2, 2, -1, 1, 0] {
    <g transform="translate(0 -280) rotate({F64(feather) * spread})">
      <path
        class="feather-{feather.abs() % 3}"
        stroke-width="3"
        d="M0 0 C-26 -60 -22 -98 0 -120 C22 -98 26 -60 0 0"
      />
      <path stroke-width="2" d="M0 0 v-88"/>
    </g>
  }
}

view Porthole(turn: F64) {
  <g transform="translate(0 -108)">
    <circle class="chrome" r="80"/>
    <circle class="water" r="63"/>
    <g class="load" transform="rotate({turn.to_fixed(1)})" stroke-width="3">
      for i in 0..3 {
        <g transform="rotate({120 * i})">
          <path
            class="feather-{i}"
            d="M-20 -50 l30 2 q12 1 13 11 l2 14 a8 8 0 0 1 -16 2 l-1 -10 l-29 -2 Z"
          />
          <circle class="suds" cx="40" cy="-26" r="6"/>
          <circle class="suds" cx="-6" cy="-12" r="3"/>
        </g>
      }
    </g>
    <path class="glint" d="M-50 -14 a52 52 0 0 1 32 -35"/>
    <rect class="enamel" x="66" y="-20" width="18" height="40" rx="8"/>
  </g>
}
