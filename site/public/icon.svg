<svg xmlns="http://www.w3.org/2000/svg" viewBox="0 0 32 32">
  <rect width="32" height="32" rx="7" fill="#24603f"/>
  <path d="M16 4l5 8h-2.5l5 7H20l5 6h-7.5v3h-3v-3H7l5-6H8.5l5-7H11z" fill="#f4efe2"/>
</svg>
