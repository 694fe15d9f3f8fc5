.welcome {
  position: absolute;
  inset: 0;
  display: flex;
  flex-direction: column;
  gap: 12px;
  justify-content: space-between;
  padding: 5vh 20px 22px;
  overflow-y: auto;
  text-align: center;
}

h1 {
  margin: 0;
  font-size: clamp(30px, min(8vh, 8.4vw), 88px);
  font-weight: 400;
  line-height: 1.1;
  text-shadow: 0 0 30px #8fc4ff80;
}
h2 { font: 24px / 1.2 var(--font-heading) }
header p { max-width: 34em; margin: 10px auto 20px; color: var(--mist); font-size: 18px; line-height: 1.4; text-wrap: balance }

.how { display: grid; gap: 8px 26px; margin: 0; padding: 0; color: var(--mist); list-style: none; text-align: start }
.welcome .how { display: flex; flex-wrap: wrap; justify-content: center }
.how li { display: flex; gap: 9px; align-items: center; margin: 0 }
.how b { color: var(--snow) }
kbd { display: grid; flex: none; place-items: center; width: 26px; height: 26px; padding: 0; color: var(--flame); font-size: 15px }

nav { --outlined-fill: #0b1232c8; display: flex; flex-wrap: wrap; gap: 14px; justify-content: center }
.song, .write {
  gap: 12px;
  height: auto;
  padding: 13px 24px 13px 18px;
  color: var(--snow);
  line-height: 1.3;
  text-align: start;
  white-space: normal;
}
.song:hover, .write:hover { border-color: var(--flame) }
.song.first { background: var(--flame); color: #2a1a05 }
.song b, .write { font: 20px / 1.2 var(--font-heading) }
.song small { display: block; color: inherit; font-weight: 400; opacity: 0.8 }

@media (width < 760px) {
  .welcome { padding: 22px 12px 14px }
  header p { margin: 8px auto 12px; font-size: 15px }
  .welcome .how { display: grid; grid-template-columns: auto auto; gap: 6px 10px; font-size: 12px }
  .welcome .how li { gap: 6px }
  nav { gap: 8px }
  .song { flex: 1; flex-direction: column; gap: 4px; justify-content: start; padding: 10px 6px; text-align: center }
  .write { flex-basis: 100%; padding: 10px 6px }
  .song b, .write { font-size: 16px }
}

@media (height < 500px) {
  .welcome { padding: 14px; background: #070b22a0 }
  header p { margin: 6px auto 12px; font-size: 15px }
  .song, .write { padding-block: 8px }
}

@media (width < 560px) and (height < 500px) {
  .welcome { gap: 6px; padding: 6px 8px 8px }
  h1 { font-size: 22px }
  header p { margin: 2px auto 6px; font-size: 12px; line-height: 1.25 }
  .welcome .how { font-size: 11px; line-height: 1.2 }
  .song, .write { padding-block: 6px }
  .song b, .write { font-size: 14px }
  .song small { font-size: 11px }
}
