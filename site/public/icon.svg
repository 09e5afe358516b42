<svg xmlns="http://www.w3.org/2000/svg" viewBox="-16 -16 32 32">
  <path d="M0-16L14-8V8L0 16L-14 8V-8Z" fill="#513d96"/>
  <path d="M-7 6L-9-5L-3.5-1L0-8L3.5-1L9-5L7 6Z" fill="#f9c838"/>
</svg>
