<svg xmlns="http://www.w3.org/2000/svg" viewBox="0 0 64 64">
  <rect width="64" height="64" rx="14" fill="#2c6a4b"/>
  <path d="M32 11 9 32h7v20h11V38h10v14h11V32h7z" fill="#fbf8f1"/>
</svg>
