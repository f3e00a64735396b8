<svg xmlns="http://www.w3.org/2000/svg" viewBox="0 0 32 32">
  <rect width="32" height="32" rx="7" fill="#c23b22"/>
  <g fill="none" stroke="#fff" stroke-width="2">
    <circle cx="16" cy="11.5" r="6"/>
    <circle cx="11.5" cy="19.5" r="6"/>
    <circle cx="20.5" cy="19.5" r="6"/>
  </g>
</svg>
