<svg xmlns="http://www.w3.org/2000/svg" viewBox="0 0 32 32">
  <rect width="32" height="32" rx="8" fill="#27477a"/>
  <path d="M9 16c8 0 6-7 14-7M9 16c8 0 6 7 14 7" fill="none" stroke="#f0c05a" stroke-width="2.5"/>
  <circle cx="9" cy="16" r="4.5" fill="#fff"/>
  <circle cx="23" cy="9" r="3.2" fill="#f0c05a"/>
  <circle cx="23" cy="23" r="3.2" fill="#f0c05a"/>
</svg>
