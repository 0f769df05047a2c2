<pattern id="dots" width="4" height="4" patternUnits="userSpaceOnUse">
  <rect x="-1" y="-1" width="7" height="7" fill="#ffd95a"/>
  <circle cx="1" cy="1" r=".62" fill="#d98a12"/>
  <circle cx="3" cy="3" r=".62" fill="#d98a12"/>
</pattern>
<pattern id="stripes" width="3" height="3" patternUnits="userSpaceOnUse">
  <rect x="-1" y="-1" width="7" height="7" fill="#fff4ee"/>
  <rect width="1.3" height="3" fill="#f4796b"/>
</pattern>
<pattern id="squares" width="3" height="3" patternUnits="userSpaceOnUse">
  <rect x="-1" y="-1" width="7" height="7" fill="#ffffff"/>
  <path d="M0 1.5H3M1.5 0V3" stroke="#6fa3d8" stroke-width=".3"/>
</pattern>
<pattern id="waves" width="5" height="2.6" patternUnits="userSpaceOnUse">
  <rect x="-1" y="-1" width="7" height="7" fill="#8fd3f7"/>
  <path d="M-2.5 1.3q1.25 1.4 2.5 0t2.5 0t2.5 0t2.5 0" fill="none" stroke="#3c8fcb" stroke-width=".45"/>
</pattern>
<pattern id="stars" width="4.5" height="4.5" patternUnits="userSpaceOnUse">
  <rect x="-1" y="-1" width="7" height="7" fill="#8b9cf2"/>
  <path d="M2.25 .7L3.19 3.6L.73 1.8H3.77L1.31 3.6Z" fill="#fffbd6"/>
</pattern>
<pattern id="zigzags" width="4" height="3" patternUnits="userSpaceOnUse">
  <rect x="-1" y="-1" width="7" height="7" fill="#ffab5e"/>
  <path d="M-2 .7L0 2.3L2 .7L4 2.3L6 .7" fill="none" stroke="#fff3df" stroke-width=".6"/>
</pattern>
<pattern id="hearts" width="4.5" height="4.5" patternUnits="userSpaceOnUse">
  <rect x="-1" y="-1" width="7" height="7" fill="#ffc6dd"/>
  <path d="M2.25 3.5C-.5 1.7 1.5 .1 2.25 1.5C3 .1 5 1.7 2.25 3.5Z" fill="#e8609a"/>
</pattern>
<pattern id="checks" width="5" height="5" patternUnits="userSpaceOnUse">
  <rect x="-1" y="-1" width="7" height="7" fill="#e6f6cf"/>
  <path d="M0 0H2.5V5H5V2.5H0Z" fill="#86c765"/>
</pattern>
<pattern id="rings" width="4" height="4" patternUnits="userSpaceOnUse">
  <rect x="-1" y="-1" width="7" height="7" fill="#62d2c0"/>
  <circle cx="2" cy="2" r="1.15" fill="none" stroke="#f0fffb" stroke-width=".5"/>
</pattern>
<pattern id="triangles" width="4" height="4" patternUnits="userSpaceOnUse">
  <rect x="-1" y="-1" width="7" height="7" fill="#e2cdfa"/>
  <path d="M2 .8L3.3 3.1H.7Z" fill="#a274d8"/>
</pattern>
<pattern id="crosses" width="4" height="4" patternUnits="userSpaceOnUse">
  <rect x="-1" y="-1" width="7" height="7" fill="#f07f86"/>
  <path d="M.9 2H3.1M2 .9V3.1" stroke="#fff0f0" stroke-width=".6"/>
</pattern>
<pattern id="scales" width="4" height="4" patternUnits="userSpaceOnUse">
  <rect x="-1" y="-1" width="7" height="7" fill="#dde3e8"/>
  <path d="M0 0a2 2 0 0 0 4 0M-2 2a2 2 0 0 0 4 0a2 2 0 0 0 4 0M-2 -2a2 2 0 0 0 4 0a2 2 0 0 0 4 0"
    fill="none" stroke="#7f8f9e" stroke-width=".35"/>
</pattern>
