// The valley that the finished arch stands in. Each commission has its own hour of the day.
import ../drawing/projection { stage_height, stage_width }
import ../rules/commission { Commission }

pub view Landscape(commission: Commission) {
  <g class="valley at-{commission.name}">
    <linearGradient id="sky" x2="0" y2="1">
      <stop class="zenith" offset="0"/>
      <stop class="horizon" offset="0.78"/>
      <stop class="zenith" offset="1"/>
    </linearGradient>
    // The lowest part of the sky's gradient serves as its reflection in the river.
    <rect width={stage_width} height={stage_height} fill="url(#sky)"/>
    for star in 1..=50 {
      <circle
        class="star"
        cx={star * 383 % 997}
        cy={star * star * 113 % 331}
        r={0.7 + 0.4 * F64(star % 3)}
      />
    }
    <circle class="sun" cx="560" cy="378" r="40"/>
    <path class="cloud" d="M 40 130 q 12 -24 42 -18 q 22 -32 58 -8 q 38 -6 50 26 Z"/>
    <path class="cloud" d="M 800 88 q 10 -20 36 -15 q 24 -28 54 -4 q 34 -6 46 19 Z"/>
    <path
      class="far-hills"
      d="M 0 330 L 90 296 L 190 352 L 270 334 L 420 420 L 500 404 L 590 432 L 730 350 L 800 368 L 920 290 L 1000 322 V 472 H 0 Z"
    />
    <path
      class="near-hills"
      d="M 0 392 Q 160 372 280 432 Q 380 471 490 471 L 0 500 Z M 1000 384 Q 850 380 760 432 Q 680 471 570 471 L 1000 500 Z"
    />
    <path
      class="ripples"
      d="M 535 484 h 50 M 520 497 h 76 M 544 511 h 40 M 510 527 h 92 M 548 546 h 34 M 300 538 h 46 M 690 520 h 54"
    />
    <path class="birds" d="M 420 330 q 7 -7 13 1 q 6 -8 13 -3 M 458 348 q 5 -5 10 1 q 5 -6 10 -2"/>
    <g class="boat">
      <path class="sail" d="M 412 520 V 470 Q 436 496 438 520 Z M 408 520 V 482 L 390 520 Z"/>
      <path class="shore" d="M 384 524 H 444 l -10 11 H 394 Z"/>
    </g>
  </g>
}

// The near banks of the river, which are drawn in front of the piers.
pub view Banks(commission: Commission) {
  <g class="valley at-{commission.name}">
    <path
      class="shore"
      d="M 0 528 Q 130 520 200 552 T 300 580 V 590 H 0 Z M 1000 524 Q 870 522 800 554 T 700 580 V 590 H 1000 Z"
    />
    for (x, y, size) in [
      (16, 535, 1.15), (168, 548, 0.6), (822, 550, 0.5), (845, 545, 0.7), (986, 530, 1.0),
    ]
        key x {
      <path
        class="shore"
        d="M -8 0 C -22 -40 -8 -80 0 -120 C 8 -80 22 -40 8 0 Z"
        transform="translate({x} {y}) scale({size})"
      />
    }
  </g>
}
