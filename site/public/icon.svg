<svg xmlns="http://www.w3.org/2000/svg" viewBox="0 0 48 48">
  <rect width="48" height="48" rx="12" fill="#1b7355"/>
  <g fill="none" stroke-linejoin="round">
    <path d="M6 34H18L30 14H42" stroke="#8fe0bd" stroke-width="5"/>
    <path d="M13 34H18L20.6 29.7M27.4 18.3L30 14H35" stroke="#fff" stroke-width="8"/>
  </g>
</svg>
