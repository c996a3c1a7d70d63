<svg xmlns="http://www.w3.org/2000/svg" viewBox="0 0 32 32"><rect width="32" height="32" rx="7" fill="#ffc714"/><path d="M10 8h12l2 9H8zM7.5 19h17l4 5h-25z" fill="#191613"/></svg>
