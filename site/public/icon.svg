<svg xmlns="http://www.w3.org/2000/svg" viewBox="0 0 32 32">
  <rect width="32" height="32" rx="7" fill="#155468"/>
  <circle cx="16" cy="20" r="11" fill="#f6e3b9"/>
  <ellipse cx="16" cy="21" rx="7" ry="6.5" fill="#f7a08f"/>
  <circle cx="13" cy="19.5" r="1.3" fill="#35202a"/>
  <circle cx="19" cy="19.5" r="1.3" fill="#35202a"/>
  <circle cx="16" cy="7" r="4.5" fill="#ffc41f"/>
</svg>
