<svg xmlns="http://www.w3.org/2000/svg" viewBox="0 0 32 32">
  <rect width="32" height="32" rx="6" fill="#e0bf8e"/>
  <circle cx="16" cy="16" r="13" fill="#1e6038"/>
  <path d="M16 16V3a13 13 0 0 1 13 13z" fill="#6ca438"/>
  <path d="M16 16h13" stroke="#fff" stroke-width="2" stroke-linecap="round"/>
</svg>
