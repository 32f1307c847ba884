<svg xmlns="http://www.w3.org/2000/svg" viewBox="0 0 32 32">
  <rect width="32" height="32" rx="6" fill="#232a2e"/>
  <ellipse cx="16" cy="12" rx="12" ry="7" fill="none" stroke="#cebe96" stroke-width="2.5"/>
  <path d="M7 29l8-7 8 7z" fill="#e8a450"/>
</svg>
