<svg xmlns="http://www.w3.org/2000/svg" viewBox="0 0 32 32"><rect width="32" height="32" rx="7" fill="#0b7a75"/><path d="M7 7h18v7H7zM7 18h11v7H7z" fill="#fff"/></svg>
