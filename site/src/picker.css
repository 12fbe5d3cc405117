.rounds {
  display: flex;
  gap: .3rem;
  margin: 0;
  padding: 0;
  overflow: visible;
  border: 0;
  box-shadow: none;
}

.label {
  display: grid;
  place-items: center;
  align-content: center;
  gap: 2px;
  width: 100%;
  height: 100%;
}

.rounds :global(button) {
  flex: auto;
  width: 2.7rem;
  min-width: 0;
  height: 2.7rem;
  padding: 0;
  border: 2px solid var(--rule);
  border-radius: 14px 14px 7px 7px;
  background: #fffdf6;
  box-shadow: none;
  color: var(--ink);
  font-weight: 700;
  line-height: 1.1;
}

.rounds :global(button:hover) { border-color: var(--ink) }

.rounds :global([aria-selected=true]) {
  border-color: var(--ink);
  background: var(--ink);
  color: white;
}
.rounds :global(button:has(.service)) { flex: none; width: auto }
.service { padding-inline: .3rem; font-size: .75rem }

@media (max-width: 50rem), (max-height: 32rem) {
  .rounds { gap: .15rem; min-width: 0 }
  .rounds :global(button) { height: var(--header); min-height: 0 }
  .service { gap: 0; padding-inline: .1rem; font-size: .7rem }
}

/* Upright, ten tabs share the width, so their pats are smaller. */
@media (max-width: 35rem) {
  .rounds { gap: .1rem }
  .label :global(.pats) { font-size: .68rem }
}
