// The brace that's being piped, and the bag at the end of it.
import ./pose { Spot, coordinates }

pub view Nozzle(start: Spot, end: Spot, cost: Size?, is_refused: Bool) {
  <g class="nozzle" class.refused={is_refused} aria-hidden="true">
    <polyline points="{coordinates(start)} {coordinates(end)}"/>
    if cost is some(centimeters) {
      <g transform="translate({coordinates(start.mix(end, 0.5))})">
        <rect x="-36" y="-15" width="72" height="30" rx="15"/>
        <text y="6">"{centimeters} cm"</text>
      </g>
    }
    <g transform="translate({coordinates(end)}) rotate(35)">
      <path class="cloth" d="M-7-20l-15-46q2-16 18-22l-9-16h26l-9 16q16 6 18 22l-15 46z"/>
      <path class="steel" d="M-3-2l-5-20h16l-5 20z"/>
      <path class="ribbon" d="M-7-88h14"/>
    </g>
  </g>
}
