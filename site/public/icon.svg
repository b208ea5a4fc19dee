<svg xmlns="http://www.w3.org/2000/svg" viewBox="0 0 32 32">
  <path d="M6 22V3l7 6h6l7-6v19z" fill="#f5953a"/>
  <path d="M10 15h.1M22 15h.1" stroke="#2a1e1c" stroke-width="4" stroke-linecap="round"/>
  <path d="M0 25l3-6h26l3 6h-3v7H3v-7z" fill="#b0834e"/>
</svg>
