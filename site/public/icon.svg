<svg xmlns="http://www.w3.org/2000/svg" viewBox="0 0 16 16">
  <rect x="1" y="1" width="7" height="4" rx="1" fill="#2c5890"/>
  <rect x="1" y="6" width="10" height="4" rx="1" fill="#1f7566"/>
  <rect x="1" y="11" width="14" height="4" rx="1" fill="#ad6410"/>
</svg>
