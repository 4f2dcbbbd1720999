<svg xmlns="http://www.w3.org/2000/svg" width="600" height="600">
  <filter id="grit" x="0" y="0" width="1" height="1">
    <feTurbulence type="fractalNoise" baseFrequency="0.7" numOctaves="2" stitchTiles="stitch"/>
    <feColorMatrix values="0 0 0 0 0.1  0 0 0 0 0.05  0 0 0 0 0.01  0.6 0 0 0 -0.22"/>
  </filter>
  <filter id="strata" x="0" y="0" width="1" height="1">
    <feTurbulence type="fractalNoise" baseFrequency="0.007 0.011" numOctaves="5" stitchTiles="stitch"/>
    <feColorMatrix values="0 0 0 0 0.25  0 0 0 0 0.1  0 0 0 0 0.02  0.45 0 0 0 -0.16"/>
  </filter>
  <rect width="600" height="600" filter="url(#strata)"/>
  <rect width="600" height="600" filter="url(#grit)"/>
  <path d="M0 70H600M0 270H600M0 470H600M150 0V70M450 70V270M110 270V470M150 470V600" fill="none" stroke="#4a2e14" stroke-opacity="0.13" stroke-width="2"/>
</svg>
