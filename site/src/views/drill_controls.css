.mark { display: inline-flex }
@media (forced-colors: active) { .mark { color: inherit } }

.stepper { display: grid; grid-template-columns: auto 8.5rem auto; gap: 0.25rem; width: min-content }

.trial {
  display: flex;
  gap: 0.75rem;
  align-items: center;
  justify-content: space-between;
  padding: 0.5rem 0.5rem 0.5rem 0.75rem;
  border-radius: 0.5rem;
  background: #1d263b;
}
.trial p, .fit small { overflow-wrap: anywhere }
.trial button { flex: none }

.fit { display: flex; flex-wrap: wrap; gap: 0.35rem 0.5rem; align-items: center; min-height: 1.6rem }
p { margin: 0 }
.waiting {
  display: flex;
  gap: 0.35rem;
  align-items: center;
  padding: 0.1rem 0.5rem;
  border: 1px solid #8a2f3b;
  border-radius: 1rem;
  background: #2c141c;
  font-size: 0.8125rem;
  overflow-wrap: anywhere;
}
