.subject { display: flex; align-items: center; gap: 0.6rem; }
.legs { display: grid; gap: 0.8rem; margin: 0.3rem 0 0; padding: 0; list-style: none; }
.legs li { display: grid; grid-template-columns: 6rem 1fr; align-items: center; gap: 0.7rem; margin: 0; padding-left: 0.6rem; border-left: 4px solid var(--kind); }
.tank { padding: 0.6rem 0.3rem; border-radius: 0.5rem; background: #dcefee; }
h3 { display: flex; align-items: center; gap: 0.4rem; font-size: 1rem; }
.legs p { font-size: 0.82rem; line-height: 1.35; }
