<svg xmlns="http://www.w3.org/2000/svg" viewBox="0 0 32 32"><circle cx="16" cy="16" r="14.5" fill="#fffdf8" stroke="#27466e" stroke-width="2.5"/><circle cx="16" cy="10.5" r="3" fill="#c8401e"/><circle cx="10.5" cy="20" r="3" fill="#27466e"/><circle cx="21.5" cy="20" r="3" fill="#27466e"/></svg>
