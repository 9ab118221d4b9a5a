<svg xmlns="http://www.w3.org/2000/svg" viewBox="-16 -16 32 32">
  <rect x="-16" y="-16" width="32" height="32" rx="6" fill="#0b1020"/>
  <g fill="none" stroke-width="1.6">
    <ellipse rx="13" ry="10" transform="rotate(-20)" stroke="#ffc861"/>
    <ellipse rx="11" ry="4.5" transform="rotate(-55)" stroke="#ff5f8f"/>
  </g>
</svg>
