header { display: flex; flex-wrap: wrap; align-items: center; justify-content: space-between; gap: 0 0.5rem; margin-top: -0.35rem; }
h2 { font-size: 1.3rem; }
.page { display: grid; grid-template-columns: minmax(0, 1fr); gap: 0.5rem; padding: 0; }
