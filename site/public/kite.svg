<svg xmlns="http://www.w3.org/2000/svg" viewBox="0 0 32 32"><path d="M16 1 30 10 16 19 2 10Z" fill="#cf4a32"/><circle cx="16" cy="10" r="3.5" fill="#f0b64a"/><path d="M16 19v5M7 30v-6h18v6" fill="none" stroke="#7a5236" stroke-width="2.5"/></svg>
