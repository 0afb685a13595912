// The road in from town. The truck draws nearer as its day does, and rain fills the creek.

// `progress` runs from 0, when the truck is a full gap away, to 100 when it's due.
pub view Landscape(progress: Int, is_raining: Bool) {
  live truck_at = if is_raining { 790 } else { 690 + progress * 26 / 10 }

  <svg
    class="landscape"
    class.raining={is_raining}
    viewBox="0 0 1200 280"
    preserveAspectRatio="xMaxYMax slice"
    aria-hidden="true"
  >
    <circle class="sun" cx="1010" cy="92" r="34"/>
    <path
      class="far"
      d="M380 236C500 226 590 196 680 170L730 150L772 156L826 122L862 130L900 112L946 136L990 128L1044 146L1100 108L1146 116L1200 96V240H380z"
    />
    <path
      class="near"
      d="M560 238C650 226 700 200 760 184L812 176L850 160L884 166L902 204L918 210L934 172L980 158L1030 168L1086 152L1140 164L1200 150V240z"
    />
    <path
      class="strata"
      d="M720 212L812 194L852 180L886 186M940 190L982 178L1032 187L1088 172L1142 183L1200 171"
    />
    <path class="ground" d="M0 244Q300 228 600 230T1200 222V280H0z"/>
    <path class="road" d="M0 272Q400 256 700 254H1090"/>
    <path class="creek" d="M904 226q-14 14-20 26t-26 28h84q2-18-10-30t-14-24z"/>
    for x in [90, 310, 520, 640, 770, 990, 1150] {
      <path
        class="spinifex"
        transform="translate({x} {if x < 700 { 245 } else { 275 }})"
        d="M0 0l-8-7M0 0l-4-10M0 0v-11M0 0l4-10M0 0l8-7"
      />
    }
    <GhostGum/>
    <ArtCenter/>
    <g class="truck" style.translate="{@truck_at}px 254px"><Truck/></g>
    if is_raining {
      <g class="rain">
        for i in 0..24 { <path d="M{660 + i * 26} {i * 37 % 50 - 100}l-84 408"/> }
      </g>
    }
  </svg>
}

view GhostGum() {
  <path class="trunk" d="M1168 246q3-34-4-58m3 28q10-12 15-30m-17 16q-12-6-17-18"/>
  <g class="leaves">
    <ellipse cx="1146" cy="180" rx="18" ry="10"/>
    <ellipse cx="1166" cy="172" rx="20" ry="13"/>
    <ellipse cx="1185" cy="182" rx="15" ry="9"/>
  </g>
}

view ArtCenter() {
  <rect x="1058" y="216" width="84" height="34" fill="#f6ead2"/>
  <path d="M1048 218l14-16h76l14 16z" fill="#5d6a70"/>
  <rect x="1068" y="226" width="13" height="24" fill="#1f9f9c"/>
  <rect x="1090" y="225" width="18" height="15" fill="#c22a72"/>
  <rect x="1114" y="225" width="18" height="15" fill="#d39a2c"/>
}

view Truck() {
  <rect x="0" y="-33" width="54" height="26" rx="2" fill="#fbf6ec"/>
  <path
    d="M8-19q10-7 19-1t19-3"
    fill="none"
    stroke="#c22a72"
    stroke-width="4"
    stroke-linecap="round"
  />
  <path d="M56-27h13l8 10v11H0v-3h56z" fill="#27479f"/>
  <path d="M60-24h8l5 7H60z" fill="#d6e8f2"/>
  for x in [11, 24, 66] { <circle cx={x} cy="-4" r="5.5" fill="#2b2724"/> }
}
