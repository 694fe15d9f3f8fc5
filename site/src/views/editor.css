.editor {
  position: absolute;
  inset: 0;
  padding: 18px 24px 24px;
  overflow-y: auto;
  /* The lines are all drawn afresh when one is removed, which would make the page jump. */
  overflow-anchor: none;
  background: #070b22e0;
}

header { display: flex; gap: 8px; justify-content: space-between; align-items: center; margin-bottom: 12px }
h1 { margin: 0; outline: none; font-size: clamp(21px, min(3.4vw, 6vh), 38px); font-weight: 400 }

.desk { display: grid; grid-template-columns: repeat(2, minmax(0, 1fr)); gap: 16px 28px; align-items: start; max-width: 1400px; margin: 0 auto }
.fields { display: grid; grid-template-columns: minmax(0, 1fr); gap: 12px }

.guide { display: grid; grid-template-columns: auto 1fr; gap: 4px 12px; margin: 0; color: var(--mist); font-size: 14px; line-height: 1.45 }
.guide dt { color: var(--flame) }
.guide dd { margin: 0; color: inherit }
code { background: #1a2552; color: var(--snow); white-space: nowrap }

.settings { display: grid; grid-template-columns: minmax(0, 2fr) repeat(3, minmax(0, 1fr)); gap: 10px; align-items: start }
.entry, .settings > label { display: grid; grid-template-columns: minmax(0, 1fr); gap: 4px; margin: 0 }
input, select, textarea { width: 100%; min-width: 0; background-color: #0b1232 }
textarea { min-height: 0; max-height: 60vh; resize: none }
.tune textarea { font-family: ui-monospace, "Liberation Mono", monospace }
.mistakes p { margin: 0; color: #ffb0a8; font-size: 14px; line-height: 1.35; overflow-wrap: anywhere }

.line { position: relative; display: grid; gap: 4px; padding: 12px 12px 8px; border: 1px solid #9db4f024; border-radius: 14px; background: #080d2ac8 }
.line button { position: absolute; top: 3px; right: 6px }
#add-line { justify-self: start }

.preview { --sheet-columns: 2; position: sticky; top: 0; display: flex; flex-direction: column; gap: 12px; max-height: calc(100dvh - 100px); text-align: center }
footer { display: flex; flex-wrap: wrap; gap: 8px; justify-content: center }
footer :global(button:enabled) { --outlined-fill: #0b1232d8 }
.waiting { margin: 0; padding: 40px 16px; border: 1px dashed #9db4f050; border-radius: 14px; color: var(--mist) }

@media (width < 900px) or (height < 500px) {
  .editor { padding: 8px 10px 14px }
  .desk { grid-template-columns: minmax(0, 1fr) }
  .preview { position: static; max-height: none }
}

@media (width < 560px) {
  .settings { grid-template-columns: repeat(3, minmax(0, 1fr)); gap: 8px }
  .settings > :first-child { grid-column: 1 / -1 }
}
