// The wooden hoop and its cloth, which look much the same from either side.
import ../art/paths

// `side` keeps the ids of the front's patterns apart from those of the back's.
pub view Frame(side: Str, label: Str, children: view()) {
  <svg class="frame frame-{side}" viewBox={paths.view_box} role="img" aria-label={label}>
    <defs>
      <pattern id="weave-{side}" width="10" height="10" x="5" y="5" patternUnits="userSpaceOnUse">
        <rect class="linen" width="10" height="10"/>
        <path class="furrow" d="M5 0v10M0 5h10"/>
        <circle class="hole" cx="5" cy="5" r="1.2"/>
      </pattern>
      <radialGradient id="sag-{side}">
        <stop offset="0.72" stop-color="#2a1704" stop-opacity="0"/>
        <stop offset="0.96" stop-color="#2a1704" stop-opacity="0.07"/>
        <stop offset="1" stop-color="#2a1704" stop-opacity="0.3"/>
      </radialGradient>
    </defs>
    <circle class="cloth" r="516"/>
    <circle class="sag" r="516"/>
    <Clasp/>
    <circle class="inner-ring" r="521"/>
    <circle class="outer-ring" r="544"/>
    <circle class="seam" r="528"/>
    <circle class="grain" r="536" stroke-dasharray="310 60 140 180 420 90"/>
    <circle class="grain" r="552" stroke-dasharray="120 150 500 70 260 110"/>
    <circle class="sheen" r="544" stroke-dasharray="520 330 200 240"/>
    children()
  </svg>
}

view Clasp() {
  <g class="clasp">
    <rect x="-58" y="-579" width="124" height="9" rx="3"/>
    <rect x="-36" y="-592" width="26" height="46" rx="5"/>
    <rect x="10" y="-592" width="26" height="46" rx="5"/>
    <rect x="58" y="-591" width="30" height="33" rx="7"/>
    <path d="M62-583h22M62-574.5h22M62-566h22"/>
  </g>
}
