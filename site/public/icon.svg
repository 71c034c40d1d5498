<svg xmlns="http://www.w3.org/2000/svg" viewBox="0 0 32 32">
  <rect width="32" height="32" rx="7" fill="#1b2f28"/>
  <path d="M9 28V12a7 7 0 0 1 14 0v16z" fill="#e3bb66"/>
  <path d="M14.5 22l.7-5a2.5 2.5 0 1 1 1.6 0l.7 5z" fill="#1b2f28"/>
</svg>
