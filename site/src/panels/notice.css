.notice { display: flex; flex-wrap: wrap; align-items: center; gap: 0.1rem 0.7rem; min-height: 2.2rem; padding: 0.3rem 0.9rem; border-bottom: 1px solid #ead9a0; background: #fbf0c9; color: #43350f; }
.link { display: inline-flex; align-items: center; gap: 0.2rem; font-weight: 700; }
.tally { margin-left: auto; font-size: 0.85rem; color: #6a5a2c; }
.deadline, .warning { font-weight: 700; color: #9a2f1a; }
.warning { flex-basis: 100%; }
