.headline {
  --sky: light-dark(#fde9c8, #1f2038);
  --horizon: light-dark(#f7c596, #52323a);
  position: relative;
  isolation: isolate;
  overflow: hidden;
  min-height: 16rem;
  padding: clamp(1.1rem, 3vw, 2rem);
  padding-bottom: 4.5rem;
  border-radius: 16px;
  background: linear-gradient(var(--sky), var(--horizon));
}
.raining { --sky: light-dark(#c3ccd8, #161c26); --horizon: light-dark(#dcdad8, #303a46) }

.truck-day { margin: 0; font-weight: 600; color: light-dark(#7c2f13, #f3c9a2) }
h1 { max-width: 36rem; margin: 0.3rem 0 1.1rem; line-height: 1.1 }

@media (max-width: 860px) {
  .headline { padding-bottom: 33vw }
}
