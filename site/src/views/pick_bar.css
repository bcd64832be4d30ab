.pick-bar {
  position: sticky;
  top: 0.5rem;
  z-index: 10;
  display: flex;
  flex-wrap: wrap;
  align-items: center;
  gap: 0.4rem;
  min-height: 3.5rem;
  padding: 0.5rem 0.625rem 0.5rem 1.125rem;
  border: 1px solid var(--border);
  border-radius: 14px;
  outline: none;
  background: var(--card);
  box-shadow: 0 -0.75rem 0 var(--paper), 0 6px 16px -8px #0003;
}

.matching { margin: 0 0.5rem 0 0; color: var(--muted-foreground) }
.matching strong { color: var(--foreground); font-size: 1.5rem; letter-spacing: -0.02em }

.pick { display: inline-flex; border-radius: 1rem; background: var(--required) }
.pick.excluded { background: var(--excluded) }
.pick button { border-radius: 1rem; color: var(--on-pick); cursor: pointer }
.pick button:hover { background: #0002 }
.flip { padding: 0.25rem 0.25rem 0.25rem 0.75rem; white-space: nowrap }
.remove { display: grid; place-items: center; width: 1.75rem }
