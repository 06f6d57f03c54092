.help { width: min(38rem, 100vw - 1.5rem); max-width: none; }
header { display: flex; align-items: center; justify-content: space-between; }
.lures { display: grid; grid-template-columns: repeat(5, 1fr); gap: 0.3rem; margin-block: 0.7rem; padding: 0.8rem 0.5rem; border-radius: 0.6rem; background: #dcefee; }
h3 { margin-block: 1rem 0.3rem; }
ol, ul { display: grid; gap: 0.4rem; margin-block: 0.7rem; }
.stretches { gap: 0; padding: 0; list-style: none; font-size: 0.85rem; }
p + p { margin-top: 0.6rem; }
