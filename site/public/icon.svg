<svg xmlns="http://www.w3.org/2000/svg" viewBox="0 0 32 32">
  <rect width="32" height="32" rx="7" fill="#1f1c47"/>
  <path d="m16 5 3.2 7.6 8.2.7-6.2 5.4 1.9 8L16 22.4l-7.1 4.3 1.9-8-6.2-5.4 8.2-.7z" fill="#ffcf4d"/>
</svg>
