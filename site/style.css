@import "stet/look";

@palette { color: #a63d28; gray: warm }

:root {
  --radius: 6px;
  --font-size: 14px;
  --font-heading: "Iowan Old Style", Palatino, Georgia, serif;
  --paper: #f8f2e4;
  --ink: #2b2a33;
}

html, body { margin: 0; height: 100%; overflow: hidden; background: #1b3a4c; }
main { position: fixed; inset: 0; overflow: hidden; color: var(--ink); }
canvas { position: absolute; inset: 0; width: 100%; height: 100%; touch-action: none; outline-offset: -3px; }

.panel { padding: 12px 14px; border-radius: 8px; background: var(--paper); box-shadow: 0 2px 10px #10182850; }

/* The panels stack up in the empty sky, and the space between them still belongs to the canvas. */
.desk { position: absolute; inset: 14px auto 72px 14px; width: 310px; display: flex; flex-direction: column; gap: 10px; pointer-events: none; }
.desk > * { pointer-events: auto; }

.ledger h1 { margin: 0 0 8px; font-size: 20px; line-height: 1.2; }
.ledger dl { display: flex; justify-content: space-between; margin: 0; }
.ledger dt { font-size: 11px; letter-spacing: 0.06em; text-transform: uppercase; color: var(--muted-foreground); }
.ledger dd { margin: 0; font-size: 18px; font-weight: 600; font-variant-numeric: tabular-nums; }

.toolbar { position: absolute; bottom: 14px; left: 14px; display: flex; gap: 8px; padding: 6px; }
