<svg xmlns="http://www.w3.org/2000/svg" viewBox="0 0 32 32">
  <circle cx="16" cy="16" r="16" fill="#f3bd5e"/>
  <path d="M14 26C7 22 6 14 10 6M8 16 4 12M8 12l5-2M10 22l3-5M18 26c7-4 8-12 4-20M24 16l4-4M24 12l-5-2M22 22l-3-5" fill="none" stroke="#22180a" stroke-width="2.2" stroke-linecap="round"/>
</svg>
