<svg xmlns="http://www.w3.org/2000/svg" viewBox="0 0 32 32">
  <rect width="32" height="32" rx="8" fill="#1f6b5c"/>
  <path d="M13 10l-2 12M22 10l-2 12" stroke="#fff" stroke-width="4" stroke-linecap="round"/>
</svg>
