// The church behind the choir.

// Its glass changes color with each step, and not with each key, which would be a clue.
pub view Nave(step: Int, is_dim: Bool) {
  live hue = 38 - 35 * step

  <svg
    class="nave"
    class.dim={is_dim}
    viewBox="0 0 900 640"
    preserveAspectRatio="xMidYMin slice"
    aria-hidden="true"
  >
    <g class="light" fill="hsl({@hue} 90% 62%)">
      for spread in [-420, -140, 140, 420] {
        <path d="M450 170 L{370 + spread} 900 h160 Z"/>
      }
      for radius in [150, 185, 230, 290] { <circle cx="450" cy="170" r={radius}/> }
    </g>
    <path class="arch" d="M250 900 V230 Q250 40 450 -30 Q650 40 650 230 V900"/>
    <RoseWindow hue={@hue}/>
    for x in [60, 150, 690, 780] { <Lancet x={x} hue={@hue}/> }
  </svg>
}

view RoseWindow(hue: Int) {
  <g class="glass" transform="translate(450 170)">
    <circle class="stone" r="126"/>
    for petal in 0..12 {
      <g transform="rotate({30 * petal})">
        <path
          d="M0 -30 L-21 -80 Q-22 -104 0 -118 Q22 -104 21 -80 Z"
          fill="hsl({hue - 22 * (petal % 2)} 78% 54%)"
        />
        <circle cy="-88" r="10" fill="hsl({hue + 14} 92% 76%)"/>
        <circle cy="-111" r="9" transform="rotate(15)" fill="hsl({hue + 150} 55% 50%)"/>
      </g>
    }
    <circle r="44" fill="hsl({hue - 50} 62% 46%)"/>
    for petal in 0..6 {
      <circle cy="-26" r="13" transform="rotate({60 * petal})" fill="hsl({hue} 88% 66%)"/>
    }
    <circle r="14" fill="hsl({hue + 14} 96% 86%)"/>
  </g>
}

view Lancet(x: Int, hue: Int) {
  <g class="glass lancet" transform="translate({x} 80)">
    <path d="M0 330 V62 Q0 22 30 0 Q60 22 60 62 V330 Z" fill="hsl({hue - 70} 50% 38%)"/>
    for pane in 0..5 {
      <path
        d="M30 {30 + 60 * pane} l30 30 l-30 30 l-30 -30 Z"
        fill="hsl({hue - 24 * ((pane + x / 90) % 3)} 76% 58%)"
      />
    }
  </g>
}
