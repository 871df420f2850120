/* The machine room is dark, whatever the rest of the page is. */
.floor {
  display: grid;
  grid-template-columns: minmax(0, 1fr);
  gap: 0.85rem;
  padding: 1rem;
  border: 1px solid #232c42;
  border-radius: 0.875rem;
  outline: none;
  background: #0e1422;
  color: #e6ebf5;
  --background: #0e1422;
  --card: #131a2b;
  --popover: #1d263b;
  --secondary: #2a3550;
  --accent: #364365;
  --border: #2f3a56;
  --input: #5d6b8c;
}

.controls { display: flex; flex-wrap: wrap; gap: 0.6rem 1.25rem; align-items: center }
.controls :global([role="tablist"]) { flex-wrap: wrap; gap: 0 0.75rem; margin-right: auto }
.what-if { display: flex; flex-wrap: wrap; gap: 0.5rem 1rem; align-items: center }
.panel { display: grid; grid-template-columns: minmax(0, 1fr); gap: 0.6rem; margin: 0; padding: 0 }

.racks { display: grid; grid-template-columns: repeat(auto-fit, minmax(min(100%, 12.5rem), 1fr)); gap: 0.75rem }
@media screen and (width > 60rem) { .racks { max-height: 52rem; overflow-y: auto } }
.rack {
  display: grid;
  grid-template-columns: repeat(auto-fill, minmax(min(100%, 14rem), 1fr));
  gap: 0.35rem;
  align-content: start;
  padding: 0.5rem;
  border: 1px solid #27314a;
  border-radius: 0.6rem;
  background: #131a2b;
  transition: background 0.3s, border-color 0.3s;
}
.rack.down { border-color: #8a2f3b; background: #22121a }
.rack h3 { display: flex; grid-column: 1 / -1; align-items: baseline; justify-content: space-between; padding: 0.1rem 0.25rem; font-size: 0.875rem }
.rack small { color: #9aa7c2; font-size: 0.75rem; font-weight: 400 }

.legend { display: flex; flex-wrap: wrap; gap: 0.25rem 0.9rem; margin: 0; padding: 0; color: #b6c0d6; font-size: 0.75rem }
.legend li { display: flex; gap: 0.35rem; align-items: center; margin: 0; overflow-wrap: anywhere }
