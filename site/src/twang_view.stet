// A snipped cord: its two halves recoil, and its noise is written across the picture.
import ./campsite { ground, width }
import ./paths { pair }
import ./twang { Twang }
import ./vector { Vector }

pub view Burst(twang: Twang) {
  live middle = twang.from.blend(twang.to, 0.5)
  live label = Vector(@middle.x.clamp(190.0, width - 190.0), @middle.y.clamp(110.0, ground))

  <g class="burst noise-{twang.noise().name}" aria-hidden="true">
    <LooseEnd knot={twang.from} cut={@middle}/>
    <LooseEnd knot={twang.to} cut={@middle}/>
    <g transform="translate({pair(@label)}) rotate({twang.id * 7 % 24 - 12})">
      <text>{twang.noise().word}</text>
    </g>
    if twang.noise() == :spectacular { <FallingLeaves seed={twang.id}/> }
  </g>
}

view LooseEnd(knot: Vector, cut: Vector) {
  live wave = knot.distance_to(cut) / 4.0

  <g transform="translate({pair(knot)}) rotate({(cut - knot).angle().to_degrees()})">
    <path class="loose-end" d="M0 0q{@wave / 2.0} 24 {@wave} 0t{@wave} 0 {@wave} 0 {@wave} 0"/>
  </g>
}

view FallingLeaves(seed: Int) {
  for i in 0..9 {
    <g transform="translate({40 + (seed * 61 + i * 211) % 880} {20 + i * 13 % 30})">
      <path class="leaf" style.animation-delay="{i * 50}ms" d="M-9 0Q0-9 9 0 0 9-9 0"/>
    </g>
  }
}
