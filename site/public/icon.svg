<svg xmlns="http://www.w3.org/2000/svg" viewBox="0 0 32 32">
  <rect x="1" y="6" width="19" height="20" rx="3" fill="#d9a566"/>
  <rect x="16" y="13" width="15" height="10" rx="3" fill="#d63a2b"/>
  <circle cx="12" cy="11" r="6" fill="#fff6e3" stroke="#2f9c7c" stroke-width="2"/>
  <circle cx="13.5" cy="11" r="2.7" fill="#2b1d2e"/>
</svg>
