.sheet {
  display: grid;
  grid-template-columns: repeat(var(--sheet-columns, var(--columns, 3)), minmax(0, 1fr));
  gap: 10px;
  /* The width follows the window's height, so that two rows fit above the singers. */
  width: min(100%, var(--columns, 3) * max(300px, 100vh - 420px));
  min-height: 0;
  margin: 0 auto;
  padding: 0;
  overflow-y: auto;
  list-style: none;
}
.sheet:has(> :is(:nth-child(2), :nth-child(4)):last-child) { --columns: 2 }

li {
  margin: 0;
  padding: 2px 8px 10px;
  border: 1px solid #9db4f024;
  border-radius: 14px;
  background: #080d2ac8;
  font-size: 17px;
  line-height: 1.2;
  text-wrap: balance;
}
li.current { border-color: #ffd48980 }
svg { display: block; width: 100%; overflow: visible }

.written { stroke: var(--voice); stroke-width: 2.4; stroke-dasharray: 2.4 3 }
.note { fill: var(--voice) }
/* This is opaque, so that a note which is as it was written hides its dots. */
.note.ahead { fill: color-mix(in srgb, var(--voice) 65%, var(--night)) }
.note.sounding { fill: white; stroke: var(--voice); stroke-width: 6; stroke-opacity: 0.4; paint-order: stroke }
.spark path { fill: #1a1c3a; stroke: #a5875c }
.spark circle { opacity: 0 }
.spark.lit path { fill: #ffe3a8; stroke: var(--flame) }
.spark.lit circle { opacity: 1 }

@media (width >= 1100px) and (height < 780px) {
  .sheet:has(> :nth-child(4):last-child) { --columns: 4; margin-top: 6vh }
}
@media (width < 900px) { .sheet { --columns: 2 } }
@media (width < 560px) { .sheet { --sheet-columns: 1; width: 100% } }
