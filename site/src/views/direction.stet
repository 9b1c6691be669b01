import ../rules/angle { Angle }

// A small needle that points along `angle`.
pub view Direction(angle: Angle) {
  <svg class="direction" viewBox="-10 -10 20 20" aria-hidden="true">
    <g transform="rotate({-angle})">
      <path d="M-5.5 -0.8 L9.5 0 L-5.5 0.8 Z"/>
      <ellipse cx="-7" rx="2" ry="0.9" fill="none"/>
    </g>
  </svg>
}

pub view AngleSlider(label: Str, angle: Angle, step: Int, on.turn: Angle) {
  <div class="slider">
    <Direction angle={angle}/>
    <input
      type="range"
      aria-label={label}
      aria-valuetext="{angle} degrees"
      min="0"
      max={180 - step}
      step={step}
      value={angle}
      on.input={on.turn(value)}
    />
    <output aria-hidden="true">"{angle}°"</output>
  </div>
}
