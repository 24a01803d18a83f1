<svg xmlns="http://www.w3.org/2000/svg" viewBox="0 0 32 32" stroke="#2a2430" stroke-width="2" stroke-linecap="round">
  <rect x="3" y="5" width="26" height="23" rx="5" fill="#f2b84b" transform="rotate(7 16 16)"/>
  <circle cx="11" cy="13" r="4.5" fill="#fff"/>
  <circle cx="22" cy="15" r="3" fill="#fff"/>
  <path d="M10 14h0M22 15h0M11 23l9-1"/>
</svg>
