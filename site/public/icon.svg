<svg xmlns="http://www.w3.org/2000/svg" viewBox="0 0 32 32">
  <rect width="32" height="32" rx="7" fill="#f8e6c0"/>
  <path d="M5 27L27 5" stroke="#7440d8" stroke-width="3" stroke-linecap="round"/>
  <circle cx="9.5" cy="9.5" r="5.5" fill="#e8485c"/>
  <circle cx="22.5" cy="22.5" r="5.5" fill="#2583d6"/>
</svg>
