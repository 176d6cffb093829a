<svg xmlns="http://www.w3.org/2000/svg" viewBox="0 0 32 32">
  <rect width="32" height="32" rx="5" fill="#c99a62"/>
  <path d="M7 8 25 11 11 25Z" fill="none" stroke="#b9161c" stroke-width="2"/>
  <path d="M7 8h0M25 11h0M11 25h0" stroke="#b9161c" stroke-width="8" stroke-linecap="round"/>
</svg>
