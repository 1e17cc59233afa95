// The winter night behind the house.
import ../rules/geometry { board_height, board_width }

pub view Sky() {
  <defs>
    <linearGradient id="sky" x2="0" y2="1">
      <stop offset="0" stop-color="#1b1a47"/>
      <stop offset="0.6" stop-color="#3d3576"/>
      <stop offset="0.9" stop-color="#8a5a94"/>
    </linearGradient>
  </defs>
  <rect width={board_width} height={board_height} fill="url(#sky)"/>
  <path class="moon" d="M742 30a27 27 0 1 0 24 40a24 24 0 0 1-24-40z"/>
  <path class="far-hill" d="M0 470q130-70 290-10t290-15t220 5v190h-800z"/>
  for x in [22, 58, 118, 690, 748, 782] {
    <path
      class="far-fir"
      transform="translate({x} {430 + x % 37})"
      d="M0 0l15 28h-8l15 26h-10l16 30h-56l16-30h-10l15-26h-8z"
    />
  }
  <path class="near-hill" d="M0 515q180-35 400 10t400-20v135h-800z"/>

  // Multiples of odd numbers scatter the flakes well enough.
  for flake in 0..36 {
    <circle
      class="flake"
      cx={flake * 317 % board_width}
      cy={flake * flake * 71 % 520}
      r={1.0 + F64(flake % 4) * 0.45}
      style.animation-delay="{-flake * 730}ms"
    />
  }
}

const snow_top = "M0 551q100-7 200 0t200 0t200 0t200 0"

pub view Snow() {
  <path class="snow" d="{snow_top}v90h-800z"/>
}

// Draws its children as if they stood behind the snow.
pub view AboveSnow(children: view()) {
  <clipPath id="above-snow"><path d="{snow_top}V0H0z"/></clipPath>
  <g clip-path="url(#above-snow)">children()</g>
}
