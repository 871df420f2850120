.stayed-up, ul { display: flex; flex-wrap: wrap; gap: 0.35rem 0.5rem; align-items: center }
p, ul { margin: 0; padding: 0 }
li {
  display: flex;
  gap: 0.35rem;
  align-items: center;
  margin: 0;
  padding: 0.1rem 0.5rem;
  border: 1px solid #2f3a56;
  border-radius: 1rem;
  font-size: 0.8125rem;
  overflow-wrap: anywhere;
}
.marked { border-color: #8a2f3b; background: #2c141c }
b { display: flex; flex: none; gap: 0.2rem; align-items: center; color: var(--destructive); font-weight: 600 }
