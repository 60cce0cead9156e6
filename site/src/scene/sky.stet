// The backdrop, which doesn't move with the camera.
import ../rules/hex { Hex }
import ./paths { whim }

data Cloud { x: F64, y: F64, scale: F64 }

const clouds: List<Cloud> = [
  Cloud { x: 130.0, y: 190.0, scale: 0.8 },
  Cloud { x: 820.0, y: 120.0, scale: 0.6 },
  Cloud { x: 930.0, y: 480.0, scale: 1.0 },
  Cloud { x: 60.0, y: 640.0, scale: 1.3 },
  Cloud { x: 560.0, y: 805.0, scale: 1.9 },
  Cloud { x: 170.0, y: 830.0, scale: 2.4 },
  Cloud { x: 900.0, y: 840.0, scale: 2.6 },
]

pub view Sky(is_evening: Bool, has_fireworks: Bool) {
  <svg
    class="sky"
    class.is-evening={is_evening}
    viewBox="0 0 1000 800"
    preserveAspectRatio="xMidYMax slice"
    aria-hidden="true"
  >
    <linearGradient id="evening" x2="0" y2="1">
      <stop stop-color="#16173f"/>
      <stop offset="0.55" stop-color="#45357e"/>
      <stop offset="1" stop-color="#d9748a"/>
    </linearGradient>
    <g class="evening">
      <rect width="1000" height="800" fill="url(#evening)"/>
      for i in 0..70 {
        star = Hex { q: i }
        <circle
          class="star"
          cx={1000.0 * whim(star, 1)}
          cy={560.0 * whim(star, 2)}
          r={0.5 + 1.3 * whim(star, 3)}
        />
      }
    </g>
    if has_fireworks {
      for i in 0..8 { <Firework number={i}/> }
    }
    for i, cloud in clouds key i {
      <path
        class="cloud"
        transform="translate({cloud.x} {cloud.y}) scale({cloud.scale})"
        d="M-90 0 a20 20 0 0 1 6 -39 a30 30 0 0 1 46 -18 a38 38 0 0 1 72 6 a26 26 0 0 1 40 16 a18 18 0 0 1 8 35 Z"
      />
    }
  </svg>
}

// They go off to the left and the right by turns, clear of the dance.
view Firework(number: Int) {
  live x = 90.0 + 640.0 * F64(number % 2) + 180.0 * whim(Hex { q: number }, 4)
  live y = 110.0 + 60.0 * F64(number)

  <g transform="translate({@x} {@y})">
    <g
      class="firework"
      stroke="hsl({number * 67} 100% 75%)"
      style.animation-delay="{number * 3 % 8 * -330}ms"
    >
      for ring in 1..=3 { <circle r={ring * 24} pathLength={ring * 6 + 6}/> }
    </g>
  </g>
}
