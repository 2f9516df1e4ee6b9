<svg xmlns="http://www.w3.org/2000/svg" viewBox="0 0 32 32" fill="none" stroke-width="2.5" stroke-linecap="round">
  <rect width="32" height="32" rx="6" fill="#1a2224"/>
  <circle cx="16" cy="16" r="9" stroke="#a9d8ff"/>
  <path d="M5 27 27 5" stroke="#ffe699"/>
</svg>
