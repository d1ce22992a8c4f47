// The catamaran from above, with its bows to the right. It's measured in the roof's squares.
pub view Boat() {
  <svg class="boat" viewBox="-6 -4.5 50 27" aria-hidden="true">
    <defs>
      <pattern id="ripples" width="9" height="5" patternUnits="userSpaceOnUse">
        <path class="ripple" d="M.5 1q.5 -.4 1 0t1 0M5 3.5q.5 -.4 1 0t1 0"/>
      </pattern>
      <pattern id="netting" width=".6" height=".6" patternUnits="userSpaceOnUse">
        <path class="net" d="M0 0l.6 .6M.6 0l-.6 .6"/>
      </pattern>
    </defs>
    <rect x="-6" y="-4.5" width="50" height="27" fill="url(#ripples)"/>
    <rect x="30" y="0" width="9" height="18" fill="url(#netting)"/>
    <path class="spar" d="M39 0v18M31 9h10.5"/>
    <path class="hull" d="M-2.6 1H31q3 8 0 16H-2.6z"/>
    <rect class="teak" x="-2.2" y="3.2" width="3" height="11.6" rx=".3"/>
    <Hull/>
    <g transform="translate(0 18) scale(1 -1)"><Hull/></g>
    <path class="glass" d="M27 -.4q2.6 0 3 2.4q.9 7 0 14q-.4 2.4 -3 2.4z"/>
    <rect class="hardtop" x="-.7" y="-.7" width="29.4" height="19.4" rx="1.2"/>
    <path class="stay" d="M31.4 9L29.5 -3.1M31.4 9L29.5 21.1M31.4 9H39"/>
    <ellipse class="mast" cx="31.4" cy="9" rx=".65" ry=".45"/>
  </svg>
}

view Hull() {
  <path class="hull" d="M-5 -2.2Q6 -3.7 20 -3.6T43 -.3Q38 2.6 26 2.8H-2L-5 2.2z"/>
  <path class="teak" d="M-4.6 -1.7h1.2v3.4h-1.2zM-3.2 -1.9h1.2v3.8h-1.2z"/>
  <rect class="glass" x="33" y="-1.1" width="1.5" height="1.5" rx=".3"/>
  for x in [6, 14, 22] {
    <rect class="glass" x={x} y="-2.6" width="2.2" height=".9" rx=".3"/>
  }
}
