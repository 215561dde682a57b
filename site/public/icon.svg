<svg xmlns="http://www.w3.org/2000/svg" viewBox="0 0 32 32">
  <rect width="32" height="32" rx="7" fill="#3f8a3c"/>
  <rect x="4" y="4" width="24" height="24" rx="4" fill="#ee3c4d" stroke="#f4f3cf" stroke-width="2"/>
  <path d="M11 11l1 1.5M21 11l-1 1.5M16 20v2" stroke="#1f1112" stroke-width="3.5" stroke-linecap="round"/>
</svg>
