// The furniture and the mats. Each is drawn in a square of 100 units, with the origin in its
// middle.
import ./plan { Tile }

// Sofas and shelves that stand side by side join up into one long piece.
pub view Piece(tile: Tile, joins_left: Bool = false, joins_right: Bool = false) {
  <g class="inked piece piece-{tile.name}">
    if tile.role == :furniture and tile != :sofa and tile != :shelf {
      <ellipse class="shadow" cy="37" rx="41" ry="9"/>
    }
    match tile {
      :sofa => <Sofa joins_left={joins_left} joins_right={joins_right}/>
      :shelf => <Shelf is_mirrored={joins_left}/>
      :chest => <Chest/>
      :teddy => <Teddy/>
      :drum => <Drum/>
      :blocks => <Blocks/>
      :horse => <Horse/>
      :house => <House/>
      :plant => <Plant/>
      :jack => <Jack/>
      :nora_mat => <g class="nora"><Mat><Star/></Mat></g>
      :aron_mat => <g class="aron"><Mat><Moon/></Mat></g>
      :floor | :nora | :aron => {}
    }
  </g>
}

pub view Star() {
  <path class="emblem" d="M0 -21L6 -7.5L21 -6L10 4L13 19L0 11.5L-13 19L-10 4L-21 -6L-6 -7.5Z"/>
}

pub view Moon() {
  <path class="emblem" d="M4 -20A20 20 0 1 0 19 8A16 16 0 0 1 4 -20Z"/>
}

view Mat(children: view()) {
  <rect class="mat-edge" x="-45" y="-41" width="90" height="86" rx="14"/>
  <rect class="mat" x="-45" y="-45" width="90" height="84" rx="14"/>
  <rect class="stitches" x="-37" y="-37" width="74" height="68" rx="8"/>
  <g transform="translate(0 -3)">children()</g>
}

view Sofa(joins_left: Bool, joins_right: Bool) {
  left = if joins_left { -50 } else { -36 }
  right = if joins_right { 50 } else { 36 }

  <rect class="shadow" x="-50" y="30" width="100" height="15"/>
  <rect x={left} y="-42" width={right - left} height="56" rx="14" fill="#5fa877"/>
  <path d="M-16 -20v1M16 -20v1" stroke-width="5"/>
  <rect x={left} y="16" width={right - left} height="20" rx="3" fill="#4b8f63"/>
  <rect x={left} y="-2" width={right - left} height="24" rx="9" fill="#83c596"/>
  for side, is_joined in [joins_left, joins_right] key side {
    if not is_joined {
      <g transform="scale({1 - 2 * side} 1)">
        <rect x="-42" y="32" width="10" height="10" rx="2" fill="#9a6440"/>
        <rect x="-47" y="-14" width="20" height="50" rx="9" fill="#5fa877"/>
      </g>
    }
  }
}

view Shelf(is_mirrored: Bool) {
  <rect class="shadow" x="-50" y="32" width="100" height="14"/>
  <rect x="-48" y="-46" width="96" height="86" rx="4" fill="#c98a55"/>
  <path d="M-40 -38h80v32h-80ZM-40 1h80v32h-80Z" fill="#7d5037"/>
  <g stroke-width="2" transform={if is_mirrored { "scale(-1 1)" } else { "scale(1 1)" }}>
    <path d="M-37 -6v-27h10v27ZM14 33v-26h11v26Z" fill="#e9795d"/>
    <path d="M-27 -6v-22h12v22ZM25 33v-21h12v21ZM-35 33v-8h30v8Z" fill="#f7cd5c"/>
    <path d="M-15 -6v-28h9v28ZM-32 25v-8h25v8Z" fill="#79bfb4"/>
    <path d="M3 -6l-9 -24l9 -3l9 24ZM5 33v-23h9v23Z" fill="#b79be0"/>
    <circle cx="27" cy="-15" r="9" fill="#fff6e3"/>
  </g>
}

view Chest() {
  <circle cx="-15" cy="-25" r="15" fill="#f7cd5c"/>
  <path d="M10 -14l8 -28l16 5l-6 25Z" fill="#79bfb4"/>
  <rect x="-39" y="-10" width="78" height="48" rx="5" fill="#b06fc0"/>
  <path d="M-27 -8v46h9v-46ZM18 -8v46h9v-46Z" fill="#f7cd5c" stroke-width="2"/>
  <rect x="-43" y="-18" width="86" height="17" rx="6" fill="#c98fd6"/>
  <rect x="-7" y="-7" width="14" height="17" rx="4" fill="#f7cd5c"/>
}

view Teddy() {
  <g fill="#bd8551">
    <circle cx="-19" cy="-36" r="9"/>
    <circle cx="19" cy="-36" r="9"/>
    <ellipse cx="-25" cy="9" rx="14" ry="8" transform="rotate(-35 -25 9)"/>
    <ellipse cx="25" cy="9" rx="14" ry="8" transform="rotate(35 25 9)"/>
    <ellipse cy="15" rx="22" ry="22"/>
    <ellipse cy="18" rx="12" ry="13" fill="#eccb9f" stroke="none"/>
    <circle cx="-23" cy="29" r="11"/>
    <circle cx="23" cy="29" r="11"/>
    <ellipse cy="-20" rx="23" ry="20"/>
  </g>
  <path d="M-23 29v1M23 29v1" stroke="#eccb9f" stroke-width="10"/>
  <ellipse cy="-13" rx="10" ry="8" fill="#eccb9f" stroke="none"/>
  <path d="M-9 -25v1M9 -25v1M-1 -15h2" stroke-width="5"/>
  <path d="M0 2l-11 -5v11l22 -11v11Z" fill="#5fa877" stroke-width="2"/>
}

view Drum() {
  <path d="M-35 -10v36a35 13 0 0 0 70 0v-36Z" fill="#e9795d"/>
  <path d="M-33 0l10 32l12 -27l11 31l11 -31l12 27l10 -32" fill="none" stroke="#fff6e3"/>
  <path d="M-35 21a35 13 0 0 0 70 0v6a35 13 0 0 1 -70 0Z" fill="#f7cd5c"/>
  <ellipse cy="-8" rx="35" ry="13" fill="#f7cd5c"/>
  <ellipse cy="-11" rx="35" ry="13" fill="#fff6e3"/>
  <path d="M-8 -14l-24 -28M8 -14l24 -28" stroke-width="4"/>
  <circle cx="-8" cy="-14" r="5" fill="#c98a55"/>
  <circle cx="8" cy="-14" r="5" fill="#c98a55"/>
}

view Blocks() {
  <rect x="-40" y="0" width="38" height="38" rx="5" fill="#f7cd5c"/>
  <rect x="2" y="0" width="38" height="38" rx="5" fill="#79bfb4"/>
  <rect x="-19" y="-39" width="38" height="38" rx="5" fill="#b79be0" transform="rotate(-4)"/>
  <g fill="none" stroke="#fff" stroke-width="4">
    <path d="M-10 -10l8 -21l10 20M-6 -17h10"/>
    <path d="M-27 9v20h7a5 5 0 0 0 0 -11h-6h5a4 4 0 0 0 0 -9Z"/>
    <path d="M28 12a10 10 0 1 0 0 14"/>
  </g>
}

view Horse() {
  <path d="M-27 -6q-16 -2 -14 20q10 -4 14 -14" fill="#e9795d"/>
  <path d="M18 -42q-18 2 -16 32h12Z" fill="#e9795d"/>
  <path
    d="M-28 30l4 -24q-10 -18 8 -18h22q2 -20 12 -26l2 -7l6 7q10 4 17 17q-2 9 -10 6l-7 -3q0 16 -5 24l7 24l-9 2l-9 -21h-21l-8 21Z"
    fill="#fff6e3"
  />
  <path d="M-14 -12v8a9 9 0 0 0 18 0v-8Z" fill="#79bfb4"/>
  <path d="M27 -29v1" stroke-width="4"/>
  <path d="M-43 20q43 26 86 0l2 7q-45 27 -90 0Z" fill="#c98a55"/>
}

view House() {
  <rect x="17" y="-41" width="11" height="22" fill="#c98a55"/>
  <rect x="-34" y="-12" width="68" height="50" rx="2" fill="#fff6e3"/>
  <path d="M-43 -8L0 -45L43 -8Z" fill="#b06fc0"/>
  <circle cy="-22" r="6" fill="#f7cd5c" stroke-width="2"/>
  <path d="M-8 38v-17a8 8 0 0 1 16 0v17Z" fill="#e9795d"/>
  <path d="M-28 2h14v15h-14ZM14 2h14v15h-14ZM-21 2v15M21 2v15" fill="#bfe6f5" stroke-width="2"/>
}

view Plant() {
  <path d="M0 10q-36 0 -40 -30q32 -2 40 30q4 -34 40 -32q-2 32 -40 32" fill="#4b8f63"/>
  <path d="M0 10q-28 -16 -24 -48q26 12 24 48q-2 -38 24 -50q6 34 -24 50" fill="#83c596"/>
  <path d="M0 10q-17 -28 0 -56q17 28 0 56" fill="#5fa877"/>
  <path d="M-20 14l5 25h30l5 -25Z" fill="#d9825b"/>
  <rect x="-24" y="6" width="48" height="11" rx="3" fill="#e8a07c"/>
}

// It leans one way and has its crank on the other side, so that its reflection looks like one.
pub view Jack() {
  <path d="M23 26h12v-14h7" fill="none" stroke-width="4"/>
  <circle cx="42" cy="12" r="4.5" fill="#f7cd5c" stroke-width="2"/>
  <rect x="-27" y="-19" width="9" height="32" rx="3" fill="#f7cd5c" transform="rotate(-32 -23 10)"/>
  <path d="M0 12l-9 -5l19 -4l-16 -6l19 -3l-8 -5" fill="none"/>
  <rect x="-26" y="10" width="50" height="30" rx="4" fill="#f08a24"/>
  <path d="M-1 15l11 10l-11 10l-11 -10Z" fill="#fff6e3" stroke-width="2"/>
  <g transform="translate(7 -21) rotate(14)">
    <circle r="14" fill="#fff6e3"/>
    <path
      d="M-14 -5q-2 -11 -11 -9q10 -16 25 -1q15 -15 25 1q-9 -2 -11 9q-14 -6 -28 0Z"
      fill="#1f9e8f"
    />
    <circle cx="-25" cy="-12" r="4" fill="#f7cd5c" stroke-width="2"/>
    <circle cx="25" cy="-12" r="4" fill="#f7cd5c" stroke-width="2"/>
    <path d="M-6 -1v0.5M6 -1v0.5" stroke-width="3.5"/>
    <path d="M-6 6q6 6 12 0" fill="none" stroke-width="2"/>
    <circle cy="3" r="3" fill="#e9795d" stroke="none"/>
  </g>
}
