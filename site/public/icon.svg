<svg xmlns="http://www.w3.org/2000/svg" viewBox="0 0 32 32">
  <rect x="1" y="1" width="30" height="30" rx="7" fill="#f8f2e1" stroke="#0b2224" stroke-width="2"/>
  <circle cx="9.5" cy="22.5" r="3.4" fill="#d3202f"/>
  <circle cx="16" cy="16" r="3.4" fill="#1d5bd8"/>
  <circle cx="22.5" cy="9.5" r="3.4" fill="#15803d"/>
</svg>
