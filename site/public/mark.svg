<svg xmlns="http://www.w3.org/2000/svg" viewBox="0 0 32 32">
  <path d="M16 6 5 26h22z" fill="#eda21c" fill-opacity=".35"/>
  <path d="M5 26 16 6l11 20" fill="none" stroke="#1d8f84" stroke-width="2.4"/>
  <path d="M5 26h22" stroke="#d2413e" stroke-width="2.4" stroke-dasharray="3.5 2.5"/>
  <g fill="#9a5570"><circle cx="16" cy="6" r="4"/><circle cx="5" cy="26" r="4"/><circle cx="27" cy="26" r="4"/></g>
</svg>
