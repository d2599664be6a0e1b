.translator {
  display: grid;
  grid-template-columns: minmax(0, 25rem) auto minmax(0, 1fr);
  align-items: stretch;
}

.question, .answer {
  padding: 1rem 1.25rem;
  border: 1px solid var(--line);
  border-radius: 14px;
  background: var(--panel);
}

.question { display: grid; align-content: space-between; gap: 0.5rem }
.fields { display: grid; grid-template-columns: 6.5rem minmax(0, 1fr); gap: 0.75rem }
.fields label { gap: 0.125rem; color: var(--muted-foreground); font-size: 0.8125rem }
.fields :is(input, select) { height: 3rem; color: var(--foreground); font-size: 1.5rem; font-variant-numeric: tabular-nums }

.examples { display: flex; flex-wrap: wrap; align-items: center; gap: 0.3rem; color: var(--muted-foreground); font-size: 0.8125rem }

.example {
  padding-inline: 0.5rem;
  border-color: color-mix(in srgb, var(--tone) 40%, transparent);
  border-radius: 1rem;
  color: var(--tone);
  font-size: 0.75rem;
}

.swap { z-index: 1; align-self: center; margin-inline: -0.7rem; border-radius: 50%; background: #222a39 }

/* The answer keeps one height, so that the ribbons below stay still under the pointer. */
.answer {
  display: flex;
  flex-wrap: wrap;
  align-content: start;
  justify-content: space-between;
  gap: 0.5rem 1.5rem;
  min-height: 11rem;
  padding-inline-start: 2rem;
}

.verdict { position: relative; display: grid; flex: 1 1 20rem; align-content: start; gap: 0.15rem }
.share { position: absolute; inset: -0.35rem -0.5rem auto auto }

.headline {
  color: var(--tone);
  font: 500 clamp(1.6rem, 3.2vw, 2.5rem) / 1.2 var(--font-heading);
  font-variant-numeric: lining-nums;
}

.scene { font: italic 1.15rem / 1.35 var(--font-heading); overflow-wrap: anywhere }
.note { color: var(--muted-foreground); font-size: 0.875rem }
.problem { flex-basis: 100%; font: 1.35rem / 1.3 var(--font-heading) }

.survivors { display: grid; flex: 0 1 13rem; gap: 0.5rem }

.survivor {
  display: grid;
  align-content: center;
  justify-content: start;
  gap: 0;
  padding: 0.35rem 0.75rem;
  border: 1px solid var(--line);
  border-radius: 10px;
  line-height: 1.25;
  text-align: start;
}

button.survivor:hover { border-color: #58bccb }
.survivor small { color: var(--muted-foreground); font-size: 0.75rem }

.parts { display: flex; flex-wrap: wrap; gap: 0 1.75rem; margin: 0; padding: 0; list-style: none }
.parts li { display: flex; flex-wrap: wrap; align-items: baseline; gap: 0 0.4rem; margin: 0 }
.parts small { color: var(--muted-foreground) }
.several .headline { font-size: 1.35rem; line-height: 1.35 }

/* A stretch's answer can be taller. The field stays put as it grows, and a long list of gaps scrolls. */
.translator:has(.parts, .gaps) .question { align-self: start; min-height: 11rem }
.gaps { display: grid; flex-basis: 100%; gap: 0.5rem; max-height: 15rem; overflow-y: auto }

.gap { display: flex; flex-wrap: wrap; align-items: center; gap: 0.25rem 1rem }
.gap > :first-child { flex: 1 1 14rem }
.gap .eyebrow { color: var(--tone) }
.gap .survivors { flex: 0 1 22rem; grid-template-columns: 1fr 1fr }

@media (width > 52rem) {
  .translator:has(.parts, .gaps) .swap { align-self: start; margin-top: 4.5rem }
}

@media (max-width: 52rem) {
  .translator { grid-template-columns: minmax(0, 1fr) }
  .swap { justify-self: center; margin: -0.8rem 0; rotate: 90deg }
  .question, .answer { padding: 1rem }
  .share { position: static; margin-inline-start: -0.6rem }
  .survivors { flex-basis: 100%; grid-template-columns: 1fr 1fr }
}
