<svg xmlns="http://www.w3.org/2000/svg" viewBox="0 0 32 32">
  <circle cx="16" cy="13" r="12" fill="#fff"/>
  <circle cx="16" cy="13" r="9" fill="#1e96f5"/>
  <circle cx="16" cy="13" r="3.5" fill="#14121c"/>
  <path d="M0 32v-7a5.5 5.5 0 0 1 10.5-2a6 6 0 0 1 11 0a5.5 5.5 0 0 1 10.5 2v7z" fill="#2c9145"/>
</svg>
