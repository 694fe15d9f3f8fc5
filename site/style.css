@import "stet/look";

@palette { color: #f0b35a; gray: cool }

:root {
  --font-heading: "Iowan Old Style", "Palatino Linotype", Palatino, Georgia, "Liberation Serif", serif;
  --radius: 14px;
  --night: #070b22;
  --snow: #eef4ff;
  --mist: #b4c3e6;
  --flame: #ffd489;
  background: var(--night);
}

body { background: var(--night); color: var(--snow) }
main { position: fixed; inset: 0; overflow: hidden }
main:focus-visible { outline: none }
.scene { position: absolute; inset: 0; width: 100%; height: 100%; pointer-events: none }

/* A singer's scarf and ribbons share a color. */
.bass { --voice: #b9a2ff }
.tenor { --voice: #74c4ff }
.alto { --voice: #86f0cf }
.soprano { --voice: #ffb5d6 }

kbd { border: 1px solid #9db4f050; border-radius: 7px; background: #1a2552 }
dialog { background: #111a40; color: var(--snow) }
