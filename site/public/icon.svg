<svg xmlns="http://www.w3.org/2000/svg" viewBox="0 0 16 16"><rect width="16" height="16" rx="3" fill="#2a5bbd"/><path d="M2 2h5.5v5.5H2zM8.5 8.5H14V14H8.5zM2 8.5h5.5V14H2z" fill="#ffd43b"/><path d="M8.5 2H14v5.5H8.5z" fill="#070b1c"/></svg>
