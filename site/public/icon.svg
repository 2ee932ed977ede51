<svg xmlns="http://www.w3.org/2000/svg" viewBox="0 0 32 32"><path d="M16 4 29 27H3z" fill="#ffc629" stroke="#ffc629" stroke-width="5" stroke-linejoin="round"/><path d="M16 11v8m0 5v.1" stroke="#16202e" stroke-width="3.4" stroke-linecap="round"/></svg>
