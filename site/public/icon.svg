<svg xmlns="http://www.w3.org/2000/svg" viewBox="0 0 32 32">
  <rect width="32" height="32" rx="6" fill="#1d4a43"/>
  <path d="M9 8h19v16H9l-5-5v-6z" fill="#f3e0b0"/>
  <circle cx="9.5" cy="16" r="2" fill="#b4552d"/>
  <path d="M14 16h11" stroke="#241c10" stroke-width="3" stroke-dasharray="3 1"/>
</svg>
