@import "stet/look";

@palette { color: #e8b04b; gray: cool }

:root {
  --font-heading: "Iowan Old Style", "Palatino Linotype", Palatino, Georgia, "Liberation Serif", serif;
  --radius: 10px;
  --screen: #090c12;
  --panel: #151a24;
  --line: #2a3242;
}

/* The page is always dark, like a cinema, and the look's controls take the panels' blue-gray. */
@media screen {
  :root, .dark {
    --background: #0e121a;
    --card: var(--panel);
    --popover: #1c2330;
    --muted: #1c2330;
    --secondary: #232b3a;
    --accent: #2c3648;
    --border: var(--line);
  }
}

p { margin: 0 }

main {
  display: grid;
  grid-template-columns: minmax(0, 1fr);
  gap: 1rem;
  max-width: 100rem;
  margin-inline: auto;
  padding: 1rem clamp(0.75rem, 2.5vw, 2rem) 4rem;
  background: none;
}

/* Each kind of passage has one color, wherever it appears. */
.tone-shared { --tone: #58bccb }
.tone-lacking { --tone: #ff6b81 }
.tone-moved { --tone: #b79bff }
.tone-recap { --tone: #f2bd55 }
.tone-titles { --tone: #8a93a6 }
.tone-extra { --tone: #a5e075 }
.tone-lacking_trim { --tone: #f5b0bb }
.tone-extra_trim { --tone: #d3ecbd }

.eyebrow {
  color: var(--muted-foreground);
  font-size: 0.75rem;
  font-weight: 600;
  letter-spacing: 0.09em;
  text-transform: uppercase;
}

.masthead {
  display: flex;
  flex-wrap: wrap;
  align-items: center;
  justify-content: space-between;
  gap: 0.5rem 1rem;
}

.masthead hgroup { display: flex; flex-wrap: wrap; align-items: baseline; gap: 0 1rem }
.masthead h1 { font-size: 1.75rem; font-weight: 500 }
.masthead cite { color: var(--foreground) }

.timing { --gap: 0.5rem }

.colophon { max-width: 46rem; margin-top: 1.5rem; color: var(--muted-foreground); font-size: 0.875rem }
