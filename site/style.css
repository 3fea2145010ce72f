@import "stet/look";

@palette { color: #e9a63c; gray: cool }

:root {
  --font-heading: "Iowan Old Style", "Palatino Linotype", Palatino, Georgia, "Liberation Serif", serif;
  --radius: 10px;
  --night: #12151f;
  --panel: #1b202e;
  --line: #2f3649;
  --gold: #f3bd5e;
  --chosen: #3a2f22;
  --quirk: #ff8f9c;
}

/* The page is always dark, and its controls share the blue of the night. */
.dark {
  --background: var(--panel);
  --card: var(--panel);
  --popover: #242a3b;
  --secondary: #2b3245;
  --muted: #242a3b;
  --accent: #2f3649;
  --border: var(--line);
}

html, body { background: var(--night) }

/* A control that gets the focus is scrolled clear of the bars that stay in the window. */
html { scroll-padding-block: 3.5rem }

@media (max-width: 760px) {
  html {
    --season-bar: 3.25rem;
    --bars: calc(var(--season-bar) + 3rem);
    scroll-padding-block: 0 calc(var(--bars) + 24px);
  }
}

h1, h2, h3 { margin: 0; font-family: var(--font-heading); font-weight: 500; letter-spacing: 0 }

dialog.confirm h2 { margin-bottom: 16px }

canvas { display: block; width: 100% }

.panel { min-width: 0; overflow-wrap: anywhere; padding: 12px 14px; border: 1px solid var(--line); border-radius: var(--radius); background: var(--panel) }
.panel button { height: auto; white-space: normal }
.panel h3 { margin: 0 0 6px; font-size: 1.1rem }

.hint { margin: 0; color: var(--muted-foreground); font-size: 0.82rem; line-height: 1.4 }

/* This sits on a control's edge, so that nothing moves from under a press when it comes or goes. */
.edge-tag {
  position: absolute;
  padding: 0 6px;
  border-radius: 8px;
  color: var(--night);
  font: 600 0.68rem/15px var(--font-sans);
  white-space: nowrap;
}

/* These match the stains in art/antlers.stet. */
.stain-shore { --stain: #c9d6d6 }
.stain-mire { --stain: #cb9a72 }
.stain-birch { --stain: #ead096 }
.stain-fell { --stain: #efe8d6 }

/* News appears in the sky, where it covers no controls. */
.toasts { --toasts-inset: 64px 24px auto auto }
