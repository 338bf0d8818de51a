.standing { display: grid; flex: 1 1 16rem; gap: 0.2rem }
.standing h2 { font-size: 1.45rem }
