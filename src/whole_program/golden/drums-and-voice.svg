<svg xmlns="http://www.w3.org/2000/svg" viewBox="0 0 1000 1170.0">
<style>
  text { font-family: monospace; font-size: 14px; fill: #222 }
  .title { font-size: 26px; font-weight: bold }
  .heading, .player, .mic { font-weight: bold }
  .scale { font-size: 11px; fill: #777 }
  .player { fill: #8a4b00 }
  .mic { fill: #075985 }
  .screen { fill: #6b21a8 }
</style>
<rect width="1000" height="1170.0" fill="white"/>
<text x="60.0" y="52.0" class="title" text-anchor="start">Untitled</text>
<text x="60.0" y="78.0" class="" text-anchor="start">The room is 8.00 × 6.00 m, with a 3.00 m ceiling. Delays are for 48000 Hz and 24 °C.</text>
<line x1="60.0" y1="120.0" x2="60.0" y2="780.0" stroke="#ddd" stroke-width="1"/>
<text x="60.0" y="112.0" class="scale" text-anchor="middle">0 m</text>
<line x1="170.0" y1="120.0" x2="170.0" y2="780.0" stroke="#ddd" stroke-width="1"/>
<text x="170.0" y="112.0" class="scale" text-anchor="middle">1 m</text>
<line x1="280.0" y1="120.0" x2="280.0" y2="780.0" stroke="#ddd" stroke-width="1"/>
<text x="280.0" y="112.0" class="scale" text-anchor="middle">2 m</text>
<line x1="390.0" y1="120.0" x2="390.0" y2="780.0" stroke="#ddd" stroke-width="1"/>
<text x="390.0" y="112.0" class="scale" text-anchor="middle">3 m</text>
<line x1="500.0" y1="120.0" x2="500.0" y2="780.0" stroke="#ddd" stroke-width="1"/>
<text x="500.0" y="112.0" class="scale" text-anchor="middle">4 m</text>
<line x1="610.0" y1="120.0" x2="610.0" y2="780.0" stroke="#ddd" stroke-width="1"/>
<text x="610.0" y="112.0" class="scale" text-anchor="middle">5 m</text>
<line x1="720.0" y1="120.0" x2="720.0" y2="780.0" stroke="#ddd" stroke-width="1"/>
<text x="720.0" y="112.0" class="scale" text-anchor="middle">6 m</text>
<line x1="830.0" y1="120.0" x2="830.0" y2="780.0" stroke="#ddd" stroke-width="1"/>
<text x="830.0" y="112.0" class="scale" text-anchor="middle">7 m</text>
<line x1="940.0" y1="120.0" x2="940.0" y2="780.0" stroke="#ddd" stroke-width="1"/>
<text x="940.0" y="112.0" class="scale" text-anchor="middle">8 m</text>
<line x1="60.0" y1="120.0" x2="940.0" y2="120.0" stroke="#ddd" stroke-width="1"/>
<text x="52.0" y="124.0" class="scale" text-anchor="end">0 m</text>
<line x1="60.0" y1="230.0" x2="940.0" y2="230.0" stroke="#ddd" stroke-width="1"/>
<text x="52.0" y="234.0" class="scale" text-anchor="end">1 m</text>
<line x1="60.0" y1="340.0" x2="940.0" y2="340.0" stroke="#ddd" stroke-width="1"/>
<text x="52.0" y="344.0" class="scale" text-anchor="end">2 m</text>
<line x1="60.0" y1="450.0" x2="940.0" y2="450.0" stroke="#ddd" stroke-width="1"/>
<text x="52.0" y="454.0" class="scale" text-anchor="end">3 m</text>
<line x1="60.0" y1="560.0" x2="940.0" y2="560.0" stroke="#ddd" stroke-width="1"/>
<text x="52.0" y="564.0" class="scale" text-anchor="end">4 m</text>
<line x1="60.0" y1="670.0" x2="940.0" y2="670.0" stroke="#ddd" stroke-width="1"/>
<text x="52.0" y="674.0" class="scale" text-anchor="end">5 m</text>
<line x1="60.0" y1="780.0" x2="940.0" y2="780.0" stroke="#ddd" stroke-width="1"/>
<text x="52.0" y="784.0" class="scale" text-anchor="end">6 m</text>
<line x1="58.5" y1="120.0" x2="941.5" y2="120.0" stroke="#222" stroke-width="3"/>
<line x1="58.5" y1="780.0" x2="941.5" y2="780.0" stroke="#222" stroke-width="3"/>
<line x1="60.0" y1="120.0" x2="60.0" y2="780.0" stroke="#222" stroke-width="3"/>
<line x1="940.0" y1="120.0" x2="940.0" y2="780.0" stroke="#222" stroke-width="3"/>
<polygon points="500.0,457.0 502.3,457.1 504.5,457.6 506.6,458.3 508.6,459.3 510.5,460.5 512.1,462.0 513.6,463.6 514.8,465.4 515.7,467.3 516.4,469.3 516.8,471.3 516.9,473.3 516.8,475.2 516.4,477.0 515.8,478.8 515.0,480.4 514.1,481.8 513.0,483.0 511.8,484.0 510.6,484.9 509.3,485.5 508.0,485.9 506.8,486.2 505.6,486.3 504.5,486.2 503.6,486.0 502.7,485.7 502.0,485.3 501.3,484.9 500.9,484.5 500.5,484.1 500.3,483.7 500.1,483.4 500.0,483.2 500.0,483.0 500.0,483.0 500.0,483.0 500.0,483.2 499.9,483.4 499.7,483.7 499.5,484.1 499.1,484.5 498.7,484.9 498.0,485.3 497.3,485.7 496.4,486.0 495.5,486.2 494.4,486.3 493.2,486.2 492.0,485.9 490.7,485.5 489.4,484.9 488.2,484.0 487.0,483.0 485.9,481.8 485.0,480.4 484.2,478.8 483.6,477.0 483.2,475.2 483.1,473.3 483.2,471.3 483.6,469.3 484.3,467.3 485.2,465.4 486.4,463.6 487.9,462.0 489.5,460.5 491.4,459.3 493.4,458.3 495.5,457.6 497.7,457.1" fill="#0ea5e9" fill-opacity="0.15" stroke="#38bdf8"/>
<polygon points="500.0,490.0 502.3,490.1 504.5,490.6 506.6,491.3 508.6,492.3 510.5,493.5 512.1,495.0 513.6,496.6 514.8,498.4 515.7,500.3 516.4,502.3 516.8,504.3 516.9,506.3 516.8,508.2 516.4,510.0 515.8,511.8 515.0,513.4 514.1,514.8 513.0,516.0 511.8,517.0 510.6,517.9 509.3,518.5 508.0,518.9 506.8,519.2 505.6,519.3 504.5,519.2 503.6,519.0 502.7,518.7 502.0,518.3 501.3,517.9 500.9,517.5 500.5,517.1 500.3,516.7 500.1,516.4 500.0,516.2 500.0,516.0 500.0,516.0 500.0,516.0 500.0,516.2 499.9,516.4 499.7,516.7 499.5,517.1 499.1,517.5 498.7,517.9 498.0,518.3 497.3,518.7 496.4,519.0 495.5,519.2 494.4,519.3 493.2,519.2 492.0,518.9 490.7,518.5 489.4,517.9 488.2,517.0 487.0,516.0 485.9,514.8 485.0,513.4 484.2,511.8 483.6,510.0 483.2,508.2 483.1,506.3 483.2,504.3 483.6,502.3 484.3,500.3 485.2,498.4 486.4,496.6 487.9,495.0 489.5,493.5 491.4,492.3 493.4,491.3 495.5,490.6 497.7,490.1" fill="#0ea5e9" fill-opacity="0.15" stroke="#38bdf8"/>
<polygon points="280.0,292.0 282.3,292.1 284.5,292.6 286.6,293.3 288.6,294.3 290.5,295.5 292.1,297.0 293.6,298.6 294.8,300.4 295.7,302.3 296.4,304.3 296.8,306.3 296.9,308.3 296.8,310.2 296.4,312.0 295.8,313.8 295.0,315.4 294.1,316.8 293.0,318.0 291.8,319.0 290.6,319.9 289.3,320.5 288.0,320.9 286.8,321.2 285.6,321.3 284.5,321.2 283.6,321.0 282.7,320.7 282.0,320.3 281.3,319.9 280.9,319.5 280.5,319.1 280.3,318.7 280.1,318.4 280.0,318.2 280.0,318.0 280.0,318.0 280.0,318.0 280.0,318.2 279.9,318.4 279.7,318.7 279.5,319.1 279.1,319.5 278.7,319.9 278.0,320.3 277.3,320.7 276.4,321.0 275.5,321.2 274.4,321.3 273.2,321.2 272.0,320.9 270.7,320.5 269.4,319.9 268.2,319.0 267.0,318.0 265.9,316.8 265.0,315.4 264.2,313.8 263.6,312.0 263.2,310.2 263.1,308.3 263.2,306.3 263.6,304.3 264.3,302.3 265.2,300.4 266.4,298.6 267.9,297.0 269.5,295.5 271.4,294.3 273.4,293.3 275.5,292.6 277.7,292.1" fill="#0ea5e9" fill-opacity="0.15" stroke="#38bdf8"/>
<circle cx="500.0" cy="450.0" r="8" fill="#d97706"/>
<circle cx="280.0" cy="285.0" r="8" fill="#d97706"/>
<line x1="500.0" y1="483.0" x2="500.0" y2="467.0" stroke="#075985" stroke-width="2.5"/>
<circle cx="500.0" cy="483.0" r="4" fill="#075985"/>
<text x="500.0" y="503.0" class="mic" text-anchor="middle">1</text>
<line x1="500.0" y1="516.0" x2="500.0" y2="500.0" stroke="#075985" stroke-width="2.5"/>
<circle cx="500.0" cy="516.0" r="4" fill="#075985"/>
<text x="500.0" y="536.0" class="mic" text-anchor="middle">2</text>
<line x1="280.0" y1="318.0" x2="280.0" y2="302.0" stroke="#075985" stroke-width="2.5"/>
<circle cx="280.0" cy="318.0" r="4" fill="#075985"/>
<text x="280.0" y="338.0" class="mic" text-anchor="middle">3</text>
<text x="500.0" y="433.0" class="player" text-anchor="middle">Drums</text>
<text x="280.0" y="268.0" class="player" text-anchor="middle">Voice</text>
<text x="60.0" y="824.0" class="" text-anchor="start">Places are measured from the left wall, and then from the top wall. Angles run clockwise from the </text>
<text x="60.0" y="846.0" class="" text-anchor="start">top.</text>
<text x="60.0" y="868.0" class="" text-anchor="start">Heights are from the floor. A tilt is up from level, so -90° is straight down.</text>
<text x="60.0" y="901.0" class="heading" text-anchor="start">Players</text>
<text x="60.0" y="923.0" class="player" text-anchor="start">Drums</text>
<text x="230.0" y="923.0" class="" text-anchor="start">at 4.00, 3.00 m · 1.00 m high · 105 dB at 1 m</text>
<text x="60.0" y="945.0" class="player" text-anchor="start">Voice</text>
<text x="230.0" y="945.0" class="" text-anchor="start">at 2.00, 1.50 m · 1.00 m high · 82 dB at 1 m</text>
<text x="60.0" y="978.0" class="heading" text-anchor="start">Microphones</text>
<text x="60.0" y="1000.0" class="mic" text-anchor="start">1 Drums</text>
<text x="230.0" y="1000.0" class="" text-anchor="start">at 4.00, 3.30 m · 1.00 m high · cardioid, aimed at 0°, tilt 0° · 0.30 m from </text>
<text x="230.0" y="1022.0" class="" text-anchor="start">Drums · delay 42 samples</text>
<text x="60.0" y="1044.0" class="mic" text-anchor="start">2 Drums 2</text>
<text x="230.0" y="1044.0" class="" text-anchor="start">at 4.00, 3.60 m · 1.00 m high · cardioid, aimed at 0°, tilt 0° · 0.60 m from </text>
<text x="230.0" y="1066.0" class="" text-anchor="start">Drums</text>
<text x="60.0" y="1088.0" class="mic" text-anchor="start">3 Voice</text>
<text x="230.0" y="1088.0" class="" text-anchor="start">at 2.00, 1.80 m · 1.00 m high · cardioid, aimed at 0°, tilt 0° · 0.30 m from </text>
<text x="230.0" y="1110.0" class="" text-anchor="start">Voice</text>
</svg>
