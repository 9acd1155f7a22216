<svg xmlns="http://www.w3.org/2000/svg" viewBox="0 0 32 32">
  <rect width="32" height="32" rx="6" fill="#13293c"/>
  <path d="M7 8 16 24 25 8" fill="none" stroke="#f7f0dc" stroke-width="2.5"/>
  <circle cx="7" cy="8" r="4" fill="#ee5a4b"/>
  <circle cx="25" cy="8" r="4" fill="#38b86e"/>
  <circle cx="16" cy="24" r="4" fill="#f0b840"/>
</svg>
