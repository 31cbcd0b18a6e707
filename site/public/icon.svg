<svg xmlns="http://www.w3.org/2000/svg" viewBox="0 0 32 32">
  <rect width="32" height="32" rx="7" fill="#1f5139"/>
  <path d="M8 8l2.7 2L13.3 8 16 10l2.7-2 2.6 2L24 8v18H8z" fill="#ecd3a5"/>
  <path d="M12 18l3 3 5-6" fill="none" stroke="#1f5139" stroke-width="2.5" stroke-linecap="round"/>
</svg>
