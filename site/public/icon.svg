<svg xmlns="http://www.w3.org/2000/svg" viewBox="0 0 32 32">
  <rect width="32" height="32" rx="7" fill="#171a26"/>
  <rect x="5" y="9" width="13" height="6" rx="2" fill="#56bdea"/>
  <rect x="5" y="17" width="22" height="6" rx="2" fill="#f2ae4e"/>
  <rect x="21" y="5" width="2" height="22" fill="#fff"/>
</svg>
