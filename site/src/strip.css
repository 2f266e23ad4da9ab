.strip {
  --lane: 2.75rem;
  display: grid;
  grid-template-columns: auto 1fr;
  border-radius: var(--radius);
  background: linear-gradient(#141f45, #2b3f6e);
  box-shadow: inset 0 0 0 1px rgb(255 255 255 / 10%);
}

.lanes { display: grid; }

.lane {
  display: flex;
  align-items: center;
  gap: 0.45rem;
  justify-content: start;
  height: var(--lane);
  padding: 0 0.6rem;
  border-radius: var(--radius);
  font-size: 0.875rem;
  font-weight: 600;
  line-height: 1.15;
  text-align: left;
}

.lane small { display: block; font-size: 0.7rem; font-weight: 400; color: #b9c4e0; }
.lane:hover { background: rgb(255 255 255 / 8%); }
.lane[aria-pressed="true"] { background: rgb(255 255 255 / 16%); box-shadow: inset 0 0 0 1.5px white; }

.track {
  position: relative;
  margin-right: 0.6rem;
  background: linear-gradient(rgb(255 255 255 / 13%) 1px, transparent 0) 0 calc(var(--lane) / 2) / 100% var(--lane);
}

.sealed {
  position: absolute;
  inset: 50% auto auto 50%;
  translate: -50% -50%;
  margin: 0;
  padding: 0.4rem 0.8rem;
  border-radius: 1rem;
  background: #111a38;
  font: italic 0.9rem var(--font-heading);
  color: #c9d2ea;
  white-space: nowrap;
}
