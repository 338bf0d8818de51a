.class-card { position: relative; display: flex; flex-wrap: wrap; align-items: center; gap: 1rem }
.words { display: grid; flex: 1 1 12rem; gap: 0.3rem }
h2 { font-size: 1.25rem }
