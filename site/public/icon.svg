<svg xmlns="http://www.w3.org/2000/svg" viewBox="0 0 32 32"><rect width="32" height="32" rx="7" fill="#1a2036"/><path d="M10 28 16 4l6 24M7 11h18M9 16h14M12 21l10 7M20 21l-10 7" fill="none" stroke="#ffc857" stroke-width="2" stroke-linecap="round" stroke-linejoin="round"/></svg>
