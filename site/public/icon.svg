<svg xmlns="http://www.w3.org/2000/svg" viewBox="0 0 32 32"><rect width="32" height="32" rx="6" fill="#10294b"/><path d="M4 8h3v14h18V8h3v17H4z" fill="#8fc1ff"/><path d="M8 11h6v10H8zM15 11h5v10h-5z" fill="#fff"/><path d="M21 11h3v10h-3z" fill="#ffc14d"/></svg>
