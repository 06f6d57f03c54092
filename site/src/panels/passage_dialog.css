p { margin-block: 0.6rem; }
.waiting { display: flex; flex-wrap: wrap; gap: 0.4rem; margin: 0; padding: 0; list-style: none; }
.waiting li { display: flex; align-items: center; gap: 0.4rem; margin: 0; padding: 0.25rem 0.7rem; border-radius: 1rem; background: #dcefee; font-weight: 600; }
footer { display: flex; flex-wrap: wrap; justify-content: end; gap: 0.5rem; margin-top: 1rem; }
