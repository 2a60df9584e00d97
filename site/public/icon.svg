<svg xmlns="http://www.w3.org/2000/svg" viewBox="0 0 32 32">
  <rect x="5" y="1" width="22" height="27" rx="3" fill="#9c2763"/>
  <rect x="8" y="6" width="16" height="7" rx="1.5" fill="#231d22"/>
  <g fill="#ffb454"><circle cx="12" cy="9.5" r="1.8"/><circle cx="20" cy="9.5" r="1.8"/></g>
  <g fill="#231d22"><circle cx="10" cy="29" r="2.5"/><circle cx="22" cy="29" r="2.5"/></g>
</svg>
