.group { display: grid; gap: 0.4rem; justify-items: start }
