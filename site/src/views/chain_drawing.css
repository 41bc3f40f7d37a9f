.blueprint {
  --sheet: #10294b;
  --ink: #e6f0ff;
  --faint: #93b2dd;
  --grid: #ffffff0b;
  --lane: 2.3rem;
  --block: 1.7rem;
  container-type: inline-size;
  border-color: #24446f;
  background:
    linear-gradient(var(--grid) 1px, transparent 0) 0 0 / 16px 16px,
    linear-gradient(90deg, var(--grid) 1px, transparent 0) 0 0 / 16px 16px,
    var(--sheet);
  color: var(--ink);
}

h2 { color: inherit }

.builds { display: flex; border: 1px solid var(--faint); border-radius: 5px; overflow: hidden }
.builds button { padding: 0.2rem 0.65rem; border-radius: 0; color: var(--ink); font-size: 0.85rem; outline-offset: -3px }
.builds button[aria-pressed="true"] { background: var(--ink); color: var(--sheet) }

.nothing { margin: 2.5rem 0; color: var(--faint); text-align: center }

.lanes { display: block; margin: 0; padding: 0; list-style: none }
.lane { display: grid; grid-template-columns: 9.5rem 1fr; gap: 0.5rem; height: var(--lane); margin: 0 }
.label { display: flex; align-items: center; gap: 0.5rem; min-width: 0; font-size: 0.9rem }
.label > span { overflow: hidden; text-overflow: ellipsis; white-space: nowrap }

.track { position: relative }
.track > div { position: absolute; transition: left 0.25s, width 0.25s }
.datum, .extension { top: 50%; height: var(--lane); border-left: 1px dashed var(--faint) }

.block {
  --color: #d5e3f7;
  --hatch: -45deg;
  top: calc((var(--lane) - var(--block)) / 2);
  z-index: 1;
  height: var(--block);
  min-width: 2px;
  outline: 1px solid var(--color);
  outline-offset: -1px;
  background:
    repeating-linear-gradient(var(--hatch), color-mix(in srgb, var(--color) 28%, transparent) 0 1px, transparent 1px 6px),
    var(--sheet);
  color: var(--color);
}

.block.opens { --color: #6fcbff; --hatch: 45deg }
.block.unread { --color: var(--faint) }

/* These are the dimension line and its arrowhead. */
.opens::before, .closes::before, .opens::after, .closes::after {
  position: absolute;
  top: 50%;
  background: var(--color);
  content: "";
  translate: 0 -50%;
}

.opens::before, .closes::before { width: 100%; height: 1px }
.opens::after, .closes::after { width: min(12px, 100%); height: 10px }
.opens::after { right: 0; clip-path: polygon(0 0, 100% 50%, 0 100%) }
.closes::after { left: 0; clip-path: polygon(100% 0, 0 50%, 100% 100%) }

.note {
  position: absolute;
  top: 50%;
  z-index: 1;
  display: flex;
  align-items: center;
  gap: 0.3rem;
  height: calc(var(--block) - 4px);
  padding: 0 0.35rem;
  background: var(--sheet);
  font: 0.85rem/1 var(--figures);
  white-space: nowrap;
  translate: 0 -50%;
}

.note.inside { left: 50%; translate: -50% -50% }
.note.after { left: calc(100% + 3px) }
.note.before { right: calc(100% + 3px) }
.note small { display: grid; color: inherit; font-size: 0.7rem; line-height: 1 }

.gap { --gap-color: #ffc94d; color: var(--gap-color); font-weight: 600 }
.gap .block { --color: var(--gap-color); min-width: 3px; background: var(--gap-color); box-shadow: 0 0 0 4px #ffc94d33 }
.gap .note:not(.inside) { margin: 0 5px }

@container (max-width: 34rem) {
  .lane { grid-template-columns: 6.5rem 1fr; gap: 0.2rem }
  .label { gap: 0.3rem; font-size: 0.78rem; line-height: 1.1 }
  .label > span { max-height: 2.2em; white-space: normal }
  .note { padding: 0 0.15rem; font-size: 0.72rem }
  .note small { display: none }
}

@media (prefers-reduced-motion: reduce) {
  .track > div { transition: none }
}
