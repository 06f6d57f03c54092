.scene { display: block; width: 100%; border-radius: 0.6rem; }

/* With no animation, each scene rests on its last frame, which tells the story by itself. */
.diner { transform: translate(-42px, -8px) rotate(-4deg); animation: strike 1.1s ease-in-out; }
@keyframes strike {
  0% { transform: translate(-210px, -40px) rotate(8deg); }
  32% { transform: translate(-78px, -12px) rotate(6deg); }
  44% { transform: translate(-14px, -2px) rotate(4deg); }
}

.refused .diner { transform: translate(-190px, -42px) scaleX(-0.85) scaleY(0.85); animation-name: balk; }
@keyframes balk {
  0% { transform: translate(-210px, -40px) scaleX(1) scaleY(1); }
  35%, 55% { transform: translate(-62px, -8px) scaleX(1) scaleY(1); }
}

.larvae { fill: #fff6c9; animation: burst 1.1s ease-out; }
.wasted .larvae { fill: #c3cbc8; opacity: 0.6; }
@keyframes burst { 0%, 44% { scale: 0; } }

.cry { font: italic 700 24px var(--font-heading); text-anchor: middle; fill: #fff6c9; animation: cry 0.7s; }
:is(.wasted, .refused) .cry { fill: #ffd0c2; }
@keyframes cry { 0%, 65% { opacity: 0; } }

.flood { display: grid; gap: 0.4rem; padding: 1rem; border-radius: 0.6rem; background: #6f5631; color: #fff8e6; }
.flood h2 { display: flex; align-items: center; gap: 0.5rem; color: inherit; }

.events { display: grid; gap: 0.3rem; margin: 0; padding: 0; list-style: none; }
.events li { display: flex; align-items: center; gap: 0.6rem; margin: 0; padding: 0.3rem 0.6rem; border-radius: 0.5rem; background: #e7f2ee; }
.events .lost { background: #f9e9e0; }
.events .arrival { background: #fbf0c9; }
.events p { display: grid; font-size: 0.85rem; line-height: 1.3; }
.events small { font-size: 0.72rem; color: var(--muted-foreground); }
