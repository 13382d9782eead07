<svg xmlns="http://www.w3.org/2000/svg" viewBox="0 0 32 32"><rect width="32" height="32" rx="7" fill="#1f3d2e"/><path d="M16 4l7 10h-3l6 9h-8v5h-4v-5H6l6-9H9z" fill="#f2b24c"/></svg>
