// The landscape behind the tent. Its colors are in colors.css.
import ./campsite { ground, height, width }

pub view Scenery() {
  <g aria-hidden="true">
    <Sky/>
    <path
      class="far-hills"
      d="M0 400 120 300 190 352 330 236 450 350 540 296 650 380 800 270 960 390V520H0Z"
    />
    <path
      class="snow"
      d="M330 236 368 272 346 266 332 282 314 264 289 270ZM800 270 838 298 814 294 800 306 786 292 764 296Z"
    />
    <path class="near-hills" d="M0 430Q160 380 340 440T680 430 960 420V520H0Z"/>
    for i in 0..44 {
      <path
        class="forest"
        transform="translate({i * 22 + i * i % 13} {ground}) scale({0.7 + F64(i * i * 7 % 11) / 16.0})"
        d="M0-56 10-34H6L15-16H9L19 0H-19L-9-16H-15L-6-34H-10Z"
      />
    }
    <Tree/>
    <g transform="translate({width} 0) scale(-1 1)"><Tree/></g>
    <Ground/>
  </g>
}

view Sky() {
  <linearGradient id="sky" x2="0" y2="1">
    <stop class="zenith" offset="0"/>
    <stop class="horizon" offset="0.85"/>
  </linearGradient>
  <rect width={width} height={ground} fill="url(#sky)"/>
  for i in 0..50 {
    <circle class="star" cx={i * i * 37 % 947} cy={60 + i * 53 % 230} r={0.7 + F64(i % 3) * 0.4}/>
  }
  <circle class="sun" cx="150" cy="150" r="34"/>
}

view Tree() {
  <path class="trunk" d="M0 0H34Q30 260 36 470 38 508 54 522H0Z"/>
  <path class="trunk" d="M30 96Q50 46 130 42L500 37V31L120 26Q60 26 30 50Z"/>
  <path class="bark" d="M12 130v50M22 230v64M10 330v44M24 410v56"/>
  for i in 0..13 {
    <ellipse
      class="leaves"
      class.lit={i % 2 == 1}
      cx={i * 39}
      cy={i * i % 7 - 2}
      rx="34"
      ry={38 - i}
    />
  }
}

view Ground() {
  <rect class="soil" y={ground} width={width} height={height - ground}/>
  <rect class="grass" y={ground} width={width} height="14"/>
  <path class="grass" d="M0 {ground + 13.0}{"q12 12 24 0".repeat(40)}"/>
  for i in 0..22 {
    <ellipse
      class="pebble"
      cx={i * 44 + i * i % 29}
      cy={556 + i * 17 % 36}
      rx={3 + i % 4}
      ry="2.5"
    />
  }
}
