<svg xmlns="http://www.w3.org/2000/svg" viewBox="0 0 32 32">
  <rect width="32" height="32" rx="5" fill="#1f4139"/>
  <rect x="5" y="3" width="22" height="26" fill="#fdf8ea" stroke="#1f4139" stroke-width="2.4" stroke-dasharray="0 4.37" stroke-linecap="round"/>
  <rect x="8" y="6" width="16" height="20" fill="#b3322b"/>
  <path d="M11 10h10v3h-3.3v9h-3.4v-9H11z" fill="#fdf8ea"/>
</svg>
