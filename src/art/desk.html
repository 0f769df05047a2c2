<g id="desk">
  <rect width="186" height="170" fill="#ead3ab"/>
  <path fill="none" stroke="#dfc395" stroke-width=".5" stroke-linecap="round"
    d="M0 9q40 -4 80 0t106 -1M30 21q35 4 70 0t70 1M0 36q50 5 95 0t91 2M0 52q25 -3 60 0M85 54q50 -6 101 0
       M0 70q45 -5 90 0t96 -2M15 86q40 5 80 0t65 0M0 103q55 -6 100 0t86 1M0 119q30 4 75 0M110 121q35 -4 76 0
       M0 136q45 5 90 0t96 1M25 150q35 -4 70 0t70 -1M0 162q50 4 95 0t91 0"/>
</g>
<g id="bottle" stroke="#22204a" stroke-width=".5" stroke-linejoin="round">
  <path fill="#56609f"
    d="M-2 -7.5h4v3q3.5 0 3.5 3v6q0 1.5 -1.5 1.5h-8q-1.5 0 -1.5 -1.5v-6q0 -3 3.5 -3z"/>
  <rect x="-2.8" y="-8.3" width="5.6" height="1.7" rx=".6" fill="#c5d3ee"/>
  <rect x="-4.2" y="-1.2" width="8.4" height="5" rx=".7" fill="#fff"/>
  <path d="M-2.7 0v2.6M-1.4 2.6v-2.6l1.7 2.6v-2.6M1.6 0v2.6M3.1 0l-1.4 1.3l1.4 1.3" fill="none"/>
</g>
<g id="spill">
  <path fill="#22204a"
    d="M1 -2C2 -7 6 -9 8 -6.5C9 -4.5 13 -5 12.5 -1.5C12 1 13 4 10.5 5C8 5.5 8 9 4.5 8C1.5 7 2.5 4 1 2Z"/>
  <circle cx="3" cy="-9.5" r=".9" fill="#22204a"/>
  <circle cx="1.5" cy="10" r=".7" fill="#22204a"/>
  <use href="#bottle" transform="translate(-5 0) rotate(90)"/>
</g>
