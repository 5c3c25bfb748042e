<svg xmlns="http://www.w3.org/2000/svg" viewBox="0 0 32 32">
  <rect width="32" height="32" rx="7" fill="#14587f"/>
  <path d="M5 15v8l11 6l11-6v-8z" fill="#c9784a"/>
  <path d="M16 7l11 5v7l-11 5l-11-5v-7z" fill="#f5dfa6"/>
  <path d="M18 0v16a3 3 0 0 1-6 0v-2" fill="none" stroke="#e2492f" stroke-width="2.2" stroke-linecap="round"/>
</svg>
