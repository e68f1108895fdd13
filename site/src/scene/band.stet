// The machine's sidemen. Each stands on the origin, and takes its outline from the group that it's
// in.

pub view Eyes(apart: Int, is_asleep: Bool) {
  for x in [-apart, apart] {
    if is_asleep {
      <path fill="none" d="M{x - 7} 0 q7 7 14 0"/>
    } else {
      <circle class="white" cx={x} r="8.5"/>
      <circle class="pupil" cx={x} cy="1" r="4.2"/>
    }
  }
}

view Face(y: Int, is_asleep: Bool) {
  <g transform="translate(0 {y})" stroke-width="3">
    <Eyes apart={11} is_asleep={is_asleep}/>
    <path fill="none" d="M-7 16 q7 7 14 0"/>
  </g>
}

// A box of washing powder plays the shaker.
pub view Powder(is_asleep: Bool) {
  <path class="white" d="M-32 -122 a13 13 0 0 1 18 -16 a16 16 0 0 1 30 2 a11 11 0 0 1 16 14 Z"/>
  <rect class="coral" x="-44" y="-124" width="88" height="124" rx="6"/>
  <path class="yellow" d="M-44 -46 l88 -12 v32 l-88 12 Z"/>
  <text class="brand-name" y="-30" transform="rotate(-7.8 0 -36)">"GANZÁ"</text>
  <Face y={-94} is_asleep={is_asleep}/>
}

// Two bottles of softener are the agogô's bells.
pub view Bottles(is_asleep: Bool) {
  <g class="lilac" transform="translate(-26 0)"><Bottle height={150} is_asleep={is_asleep}/></g>
  <g class="green" transform="translate(28 4)"><Bottle height={112} is_asleep={is_asleep}/></g>
}

view Bottle(height: Int, is_asleep: Bool) {
  <rect class="white" x="-13" y={-height} width="26" height="18" rx="4"/>
  <path d="M-10 {18 - height} h20 q0 12 9 18 t9 20 V-10 q0 10 -10 10 h-36 q-10 0 -10 -10 V{56 - height} q0 -14 9 -20 t9 -18"/>
  <Face y={62 - height} is_asleep={is_asleep}/>
}

// An upturned bucket is the tamborim.
pub view Bucket(is_asleep: Bool) {
  <path class="blue" d="M-38 -92 h76 l12 82 h-100 Z"/>
  <ellipse class="white" cy="-92" rx="38" ry="8"/>
  <rect class="blue" x="-56" y="-14" width="112" height="14" rx="7"/>
  <path stroke-width="6" d="M6 -106 l52 -34"/>
  <circle class="coral" cx="2" cy="-104" r="9"/>
  <Face y={-58} is_asleep={is_asleep}/>
}

// A rubber duck squeaks the cuíca's part.
pub view Duck(is_asleep: Bool) {
  <path class="yellow" d="M-30 -52 C-58 -36 -50 0 -16 0 h30 C44 0 54 -30 50 -58 q-18 16 -44 6 Z"/>
  <circle class="yellow" cx="-14" cy="-72" r="29"/>
  <path fill="none" stroke-width="3" d="M-6 -30 q14 22 34 -4"/>
  <ellipse class="coral" cx="-20" cy="-58" rx="16" ry="7" stroke-width="3"/>
  <g transform="translate(-17 -79) scale(0.85)" stroke-width="3">
    <Eyes apart={12} is_asleep={is_asleep}/>
  </g>
}
