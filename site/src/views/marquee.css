.marquee { display: grid; grid-template-columns: minmax(0, 1fr); align-content: start; gap: 0.45rem; }

header { display: flex; flex-wrap: wrap; align-items: center; gap: 0.25rem 0.75rem; }
h1 { font-size: 1.7rem; overflow-wrap: anywhere; }
.when, #gap { color: var(--muted-foreground); }

.total { display: flex; align-items: center; gap: 0.9rem; }
.total strong { color: var(--sun); font-size: 4.5rem; line-height: 1; }
.total b { display: block; font-size: 1.1rem; }

.set { position: relative; display: flex; height: 1.9rem; border-radius: 6px; background: #ffffff14; overflow: hidden; }

.set li {
  box-shadow: inset -2px 0 var(--night);
  font-family: var(--font-poster);
  font-size: 0.75rem;
  font-weight: 600;
  line-height: 1.9rem;
  overflow: hidden;
}

.set span { display: block; padding-inline: 0.25rem 0.1rem; overflow: hidden; text-overflow: ellipsis; white-space: nowrap; }
.set .slot-end { position: absolute; inset-block: 0; width: 3px; background: #fff; box-shadow: none; }

.ready { background: var(--sun); color: var(--night); }
.planned { background: repeating-linear-gradient(-45deg, #6b5410 0 4px, #42360f 4px 8px); color: #fff; }

.key .limit { width: 3px; background: #fff; }
.key { display: flex; flex-wrap: wrap; gap: 0 1rem; color: var(--muted-foreground); font-size: 0.75rem; }
.key i { display: inline-block; width: 0.9rem; height: 0.6rem; margin-right: 0.35rem; border-radius: 2px; }
