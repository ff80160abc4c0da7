<svg xmlns="http://www.w3.org/2000/svg" viewBox="0 0 32 32">
  <rect width="32" height="32" rx="7" fill="#0f1830"/>
  <g fill="none" stroke-width="3" stroke-linecap="round">
    <path d="M6 17A10 10 0 0 1 21 7.5" stroke="#ff8f6b"/>
    <path d="M26 15A10 10 0 0 1 11 24.5" stroke="#5fdcd4"/>
  </g>
  <circle cx="16" cy="16" r="3.5" fill="#ffd866"/>
</svg>
