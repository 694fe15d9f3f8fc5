.finale {
  position: absolute;
  inset: 0;
  display: flex;
  flex-direction: column;
  gap: 10px;
  padding: 18px 24px 24px;
  overflow-y: auto;
  text-align: center;
  animation: appear 1.2s;
}
@keyframes appear { from { opacity: 0 } }

header { display: flex; gap: 8px; justify-content: space-between; align-items: start }
h1 { margin: 0; font-size: clamp(21px, min(3.4vw, 6vh), 46px); font-weight: 400; line-height: 1.15 }
bdi { overflow-wrap: anywhere; white-space: pre-wrap }
h1 i { display: inline-block; color: var(--mist) }
hgroup p { margin: 6px 0 4px; color: var(--flame); font-size: 16px; text-wrap: balance }
.legend { margin: auto 0 0; color: var(--mist); font-size: 13px }

footer { --outlined-fill: #0b1232d8; display: flex; flex-wrap: wrap; gap: 8px; justify-content: center; transition: opacity 0.3s }
footer[inert] { opacity: 0.35 }
footer :global(button) { min-width: 110px; height: 46px; padding-inline: 16px; font-size: 15px }

@media (width < 760px) or (height < 600px) {
  .finale { gap: 6px; padding: 10px 10px 12px }
  hgroup p { margin: 2px 0; font-size: 13px }
  footer :global(button) { min-width: 0; height: 42px; padding-inline: 12px; font-size: 14px }
  /* There's no room for the singers here, so the landscape is dimmed behind the carol. */
  .finale { background: #070b22b8 }
}

@media (width < 560px) and (height < 500px) {
  .finale { gap: 4px; padding: 4px 6px 6px }
  header { gap: 0 }
  h1 { font-size: 16px }
  hgroup p { margin: 0; font-size: 12px }
  .legend { display: none }
  footer { gap: 4px; margin-top: auto }
  footer :global(button) { gap: 4px; height: 32px; padding-inline: 8px; font-size: 13px }
}
