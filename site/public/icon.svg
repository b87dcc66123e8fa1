<svg xmlns="http://www.w3.org/2000/svg" viewBox="0 0 32 32">
  <rect width="32" height="32" rx="6" fill="#f7f1e3"/>
  <circle cx="16" cy="16" r="12" fill="#27607a" opacity=".45"/>
  <path d="M5 9l11 5 11-5M12 13l4 13 4-13" fill="none" stroke="#a8431f" stroke-width="2.5" stroke-linejoin="round"/>
</svg>
