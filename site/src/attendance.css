.comeback { display: grid; justify-items: start; gap: 0.25rem }
