.shelter { display: flex; align-items: center; justify-content: space-between; gap: 0.6rem; min-height: 2.4rem; padding: 0.25rem 0.3rem 0.25rem 0.6rem; border-radius: 0.5rem; background: var(--paper); font-size: 0.82rem; line-height: 1.25; }
.threatened { background: #f9e9e0; }
b { display: inline-block; color: #9a2f1a; }
button { flex: none; border: 1px solid var(--deep); background: white; color: var(--deep); font-weight: 600; }
button:hover:enabled { background: #dcefee; }

@media (pointer: coarse) { button { min-height: 2.4rem; } }
