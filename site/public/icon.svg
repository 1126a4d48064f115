<svg xmlns="http://www.w3.org/2000/svg" viewBox="0 0 32 32" fill="none" stroke-width="3" stroke-linecap="round">
  <rect width="32" height="32" rx="7" fill="#191320"/>
  <path d="M5 7c21-3 21 21 0 18" stroke="#ff9cc6"/>
  <path d="M27 7C6 4 6 28 27 25" stroke="#f5c95c"/>
</svg>
