<svg xmlns="http://www.w3.org/2000/svg" width="300" height="300">
  <filter id="dark" x="0" y="0" width="1" height="1">
    <feTurbulence type="fractalNoise" baseFrequency=".22" numOctaves="3" stitchTiles="stitch"/>
    <feColorMatrix values="0 0 0 0 .16  0 0 0 0 .06  0 0 0 0 .015  2 0 0 0 -.95"/>
  </filter>
  <filter id="light" x="0" y="0" width="1" height="1">
    <feTurbulence type="fractalNoise" baseFrequency=".3" numOctaves="2" seed="7" stitchTiles="stitch"/>
    <feColorMatrix values="0 0 0 0 .85  0 0 0 0 .6  0 0 0 0 .32  0 1.6 0 0 -.85"/>
  </filter>
  <rect width="300" height="300" filter="url(#dark)"/>
  <rect width="300" height="300" filter="url(#light)"/>
</svg>
