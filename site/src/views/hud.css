/* rules/stage.stet leaves room for these bars, and changes its layout at the same sizes. */
.hud {
  position: absolute;
  inset: 0;
  display: flex;
  flex-direction: column;
  justify-content: space-between;
  padding: 16px 24px 18px;
  user-select: none;
  /* A resting thumb that drifted would be taken for a scroll, which cancels every other finger. */
  touch-action: pinch-zoom;
}

header { display: grid; grid-template-columns: 1fr minmax(0, auto) 1fr; gap: 4px 20px; align-items: start }
h1 { max-width: 30vw; margin: 0; overflow: hidden; font-size: 20px; font-weight: 400; text-overflow: ellipsis; white-space: pre }
.tally p { display: flex; gap: 6px; align-items: center; margin: 0; color: var(--flame); white-space: nowrap }
.advice { margin: 6px 0 0; font-size: 17px; text-align: center; text-wrap: balance }
.tools { display: flex; justify-content: end; touch-action: none }

footer { display: flex; gap: 10px 24px; justify-content: space-between; align-items: center }
.lyric { font-size: clamp(18px, 2vw, 30px); line-height: 1.2 }
.lyric.long { font-size: clamp(14px, 1.5vw, 24px) }
.moves { display: flex; flex: none; gap: 10px }
.move {
  gap: 10px;
  height: 56px;
  padding: 0 14px 0 12px;
  border: 1px solid #9db4f040;
  background: #0b1232b0;
  color: var(--snow);
  font-size: 16px;
  line-height: 1.2;
  text-align: start;
  /* A finger that slides while it holds a button would otherwise be taken for a scroll. */
  touch-action: none;
}
.move.flying { border-color: var(--flame) }
.move small { display: block; color: var(--mist); font-size: 12px; font-weight: 400 }
kbd { display: grid; place-items: center; width: 30px; height: 30px; padding: 0; color: var(--flame); font-size: 16px }

@media (width < 760px) and (height >= 500px) {
  .hud { padding: 10px 14px 14px }
  header { grid-template-columns: 1fr auto }
  h1 { max-width: calc(100vw - 130px); font-size: 17px }
  .advice { grid-area: 2 / 1 / 3 / 3; margin: 0; font-size: 15px; line-height: 1.3 }
  footer { flex-direction: column; align-items: stretch; text-align: center }
  .moves { gap: 8px }
  .move { flex: 1; gap: 6px; height: 72px; padding: 0 }
  .move small { display: none }
}

@media (height < 500px) {
  .hud { padding: 4px 14px 8px }
  h1, .move small { display: none }
  header { align-items: center }
  .advice { margin: 0; font-size: 14px }
  .lyric { font-size: 16px }
  .lyric.long { font-size: 11px }
  .move { height: 46px }
}

/* There's only room here for the advice, which goes under the singers, where the wren never does. */
@media (width < 560px) and (height < 500px) {
  .hud { padding: 4px 8px }
  header { grid-template-columns: 1fr auto }
  .advice { position: absolute; inset: auto 8px 44px; font-size: 12px; line-height: 1.15; text-shadow: 0 0 4px var(--night) }
  .lyric { display: none }
  .moves { flex: 1; gap: 6px }
  .move { flex: 1; gap: 6px; height: 38px; padding: 0; font-size: 14px }
  kbd { width: 24px; height: 24px }
}
