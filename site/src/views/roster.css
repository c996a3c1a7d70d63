header { display: flex; flex-wrap: wrap; align-items: center; justify-content: space-between; gap: 0.5rem; }
form { display: flex; flex-direction: row; gap: 0.5rem; max-width: 100%; margin: 0; }
form button { flex: none; margin: 0; }
input { flex: 1; width: 100%; min-width: 0; }

.roster { display: grid; grid-template-columns: repeat(auto-fill, minmax(9.9rem, 1fr)); gap: 0.5rem; outline: none; }

.roster li {
  --figure-width: 1.6rem;
  display: flex;
  align-items: center;
  gap: 0.2rem;
  padding: 0.35rem 0 0.35rem 0.35rem;
  border-radius: 8px;
  background: var(--paper);
}
