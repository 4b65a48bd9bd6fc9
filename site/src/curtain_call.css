.curtain-call { position: absolute; inset: 0; display: grid; place-items: start center; padding-top: var(--review-top); pointer-events: none; }

.review {
  z-index: 2;
  display: grid;
  justify-items: center;
  gap: 0.4rem;
  padding: 1.1rem 2rem 1.3rem;
  border: 3px double var(--gold);
  border-radius: 12px;
  background: #1c0a13f0;
  box-shadow: 0 12px 40px #000b;
  pointer-events: auto;
  animation: appear 0.5s ease-out;
}

.review :global(.roses) { font-size: 2.1rem; }
h2 { margin: 0; color: var(--gold); font-size: 2.3rem; font-style: italic; }
p { max-width: 17rem; margin: 0 0 0.5rem; text-align: center; text-wrap: balance; }
#unsaved { margin-top: -0.4rem; color: #ffb4a8; font-size: 0.85rem; line-height: 1.25; }
/* That sentence makes the review taller, so it gives up padding to fit the smallest stage. */
.review:has(#unsaved) { padding-block: 0.5rem 0.7rem; }

.thrown { position: absolute; font-size: clamp(1.1rem, 2.4vw, 2rem); rotate: var(--turn); animation: fall 1.1s ease-in both; }

@keyframes appear { from { opacity: 0; } }
@keyframes fall { from { translate: 6rem -100vh; rotate: -300deg; } }

@media (prefers-reduced-motion: reduce) {
  .thrown { animation: none; }
}
