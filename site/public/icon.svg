<svg xmlns="http://www.w3.org/2000/svg" viewBox="0 0 32 32">
  <rect width="32" height="32" rx="7" fill="#ffc629"/>
  <path d="M8 8v8h16v8" fill="none" stroke="#171c24" stroke-width="3" stroke-linejoin="round"/>
  <circle cx="8" cy="8" r="4" fill="#171c24"/>
  <circle cx="24" cy="24" r="4" fill="#171c24"/>
</svg>
