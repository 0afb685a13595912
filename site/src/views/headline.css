.headline {
  position: relative;
  isolation: isolate;
  overflow: hidden;
  min-height: 16rem;
  padding: clamp(1.1rem, 3vw, 2rem);
  padding-bottom: 4.5rem;
  border-radius: 16px;
  background: linear-gradient(var(--sky), var(--horizon));
}
.raining { background: var(--overcast) }

.truck-day { margin: 0; font-weight: 600; color: var(--sky-text) }
h1 { max-width: 36rem; margin: 0.3rem 0 1.1rem; line-height: 1.1 }

@media (max-width: 860px) {
  .headline { padding-bottom: 33vw }
}
