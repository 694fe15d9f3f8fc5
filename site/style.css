@import "stet/look";

@palette { color: #f0b35a; gray: cool }

:root {
  --font-heading: "Iowan Old Style", "Palatino Linotype", Palatino, Georgia, "Liberation Serif", serif;
  --radius: 14px;
  --night: #070b22;
  --snow: #eef4ff;
  --mist: #b4c3e6;
  --flame: #ffd489;
  background: var(--night);
}

body { background: var(--night); color: var(--snow) }
main { position: fixed; inset: 0; overflow: hidden }
main:focus-visible { outline: none }
.scene { position: absolute; inset: 0; width: 100%; height: 100%; pointer-events: none }

/* A singer's scarf and ribbons share a color. */
.bass { --voice: #b9a2ff }
.tenor { --voice: #74c4ff }
.alto { --voice: #86f0cf }
.soprano { --voice: #ffb5d6 }

/* A plain button. Where the scenery should show through it, a screen gives it a thinner fill. */
.outlined:where(:not(.primary)) { border: 1px solid #9db4f050; background: var(--outlined-fill, #0b1232) }

kbd { border: 1px solid #9db4f050; border-radius: 7px; background: #1a2552 }
dialog { background: #111a40; color: var(--snow) }

/* During a walk, notices keep to the top of the sky, clear of its buttons and of the pause's. Stet
   draws #notices after <main> or in an open dialog, and gives .toasts its place and height inline. */
.walking :is(.toasts, #notices), .walking ~ #notices {
  /* The 96 and the 118 below repeat `room_for_bars` in src/rules/stage.stet. */
  --sky: 96px;
  --toasts-inset: var(--sky) 1rem auto auto;
  top: var(--sky);
  bottom: auto;
  max-height: calc(50dvh - var(--sky)) !important;
  overflow: auto;
  /* A thumb that scrolled one would cancel the other fingers. */
  touch-action: none;

  @media (width < 760px) { --sky: 118px }
  @media (height < 500px) { --sky: 52px }

  /* Here they'd hide the wren, so they go over the count of lanterns. */
  @media (width < 560px) and (height < 500px) {
    --toasts-inset: 4px auto auto 4px;
    inset: 4px auto auto 4px;
    width: calc(100vw - 108px);
    max-height: 72px !important;

    &, * { font-size: 12px; line-height: 1.15 }
  }
}
