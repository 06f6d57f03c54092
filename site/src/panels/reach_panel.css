.growing, .at-risk, .too-late { padding: 0.15rem 0.5rem; border-radius: 0.5rem; background: #fbf0c9; font-size: 0.8rem; }
.at-risk { background: #f9e9e0; font-weight: 700; color: #9a2f1a; }
.too-late { background: #ece6d2; }
.hosts { display: grid; gap: 0.6rem; margin: 0; padding: 0; list-style: none; }
.hosts li { display: grid; grid-template-columns: 8rem 1fr; align-items: center; gap: 0.8rem; margin: 0; }
.tank { padding: 0.7rem 0.4rem; border-radius: 0.5rem; background: #dcefee; }
h3 { display: flex; align-items: center; gap: 0.4rem; font-size: 1.05rem; }

.primer { display: grid; gap: 0.35rem; margin-top: 0.3rem; padding: 0.7rem 0.8rem; border-radius: 0.6rem; background: #e7f2ee; font-size: 0.85rem; }
