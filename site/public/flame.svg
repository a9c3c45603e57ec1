<svg xmlns="http://www.w3.org/2000/svg" viewBox="0 0 24 24"><path fill="#c2410c" d="M12 1c1 5 8 8 8 14a8 8 0 0 1-16 0c0-3 1-5 3-7 0 2 1 3 2 3 0-4 1-7 3-10z"/></svg>
