<svg xmlns="http://www.w3.org/2000/svg" viewBox="0 0 32 32">
  <circle cx="16" cy="16" r="14" fill="#f7f0df" stroke="#c99a5b" stroke-width="4"/>
  <path d="M11 11l10 10M21 11L11 21" stroke="#c2412f" stroke-width="4" stroke-linecap="round"/>
</svg>
