// The backdrop, which doesn't move with the camera.

data Cloud { x: F64, y: F64, scale: F64 }

const clouds: List<Cloud> = [
  Cloud { x: 130.0, y: 190.0, scale: 0.8 },
  Cloud { x: 820.0, y: 120.0, scale: 0.6 },
  Cloud { x: 930.0, y: 480.0, scale: 1.0 },
  Cloud { x: 60.0, y: 640.0, scale: 1.3 },
  Cloud { x: 560.0, y: 805.0, scale: 1.9 },
  Cloud { x: 170.0, y: 830.0, scale: 2.4 },
  Cloud { x: 900.0, y: 840.0, scale: 2.6 },
]

pub view Sky() {
  <svg class="sky" viewBox="0 0 1000 800" preserveAspectRatio="xMidYMax slice" aria-hidden="true">
    for i, cloud in clouds key i {
      <path
        class="cloud"
        transform="translate({cloud.x} {cloud.y}) scale({cloud.scale})"
        d="M-90 0 a20 20 0 0 1 6 -39 a30 30 0 0 1 46 -18 a38 38 0 0 1 72 6 a26 26 0 0 1 40 16 a18 18 0 0 1 8 35 Z"
      />
    }
  </svg>
}
