<svg xmlns="http://www.w3.org/2000/svg" viewBox="0 0 32 32">
  <rect width="32" height="32" rx="7" fill="#23484a"/>
  <path d="M13 10h15A15 15 0 0 1 2.4 20.6Z" fill="#f2bc4b"/>
  <path d="M13 10 4 19" stroke="#fff8ea" stroke-width="3" stroke-linecap="round"/>
  <circle cx="13" cy="10" r="3" fill="#fff8ea"/>
</svg>
