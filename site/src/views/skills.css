.skill {
  display: inline-block;
  padding: 0.15rem 0.45rem;
  border-radius: 6px;
  background: var(--tint);
  color: var(--tone);
  font-size: 0.75rem;
  line-height: 1.25;
  white-space: nowrap;
}

.skill b { display: block; }
.skill small { color: inherit; font-size: 0.72rem; font-weight: 400; }
.never { background: none; color: var(--muted-foreground); font-weight: 400; }
