<svg xmlns="http://www.w3.org/2000/svg" viewBox="0 0 32 32"><rect width="32" height="32" rx="6" fill="#14282f"/><path d="M7 27V14l9 9 9-9v13" fill="none" stroke="#f2cd7c" stroke-width="3.5" stroke-linejoin="round"/><path d="M3 14Q16-4 29 14" fill="none" stroke="#6fd0c6" stroke-width="2.5" stroke-linecap="round" stroke-dasharray="1 4.5"/></svg>
