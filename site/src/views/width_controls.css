div { display: flex; align-items: center; gap: 0.2rem }
input { flex: 1; min-width: 0 }
output { width: 4rem; font: 600 1.05rem var(--font-serif); text-align: right }
