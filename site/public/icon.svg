<svg xmlns="http://www.w3.org/2000/svg" viewBox="-16 -16 32 32">
  <g fill="#4aa3e8">
    <circle r="4.6"/><circle cx="-10" r="4.6"/><circle cx="10" r="4.6"/>
    <circle cx="-5" cy="-8.7" r="4.6"/><circle cx="-5" cy="8.7" r="4.6"/><circle cx="5" cy="8.7" r="4.6"/>
  </g>
  <circle cx="5" cy="-8.7" r="3.8" fill="none" stroke="#ff5fa8" stroke-width="1.6"/>
</svg>
