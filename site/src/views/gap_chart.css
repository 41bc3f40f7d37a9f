.chart { --gutter: 5.7rem; padding: 0 0.7rem 0 var(--gutter) }
.plot { position: relative }

.zone {
  position: absolute;
  top: 0.75rem;
  bottom: 0;
  min-width: 1px;
  border-inline: 1px solid var(--good);
  background: color-mix(in srgb, var(--good) 9%, transparent);
}

svg { position: relative; display: block; width: 100%; height: var(--bell-height, 5.5rem); margin: 0.3rem 0 -0.4rem }
polygon.whole { fill: color-mix(in srgb, var(--bad) 55%, var(--paper)) }
polygon.fitting { fill: color-mix(in srgb, var(--likely) 42%, var(--paper)) }

.range { position: relative; height: 1.5rem; font-size: 0.8rem }
.required { --fill: var(--good) }
.likely { --fill: var(--likely) }
.worst { --fill: var(--worst) }

.label { position: absolute; left: calc(-1 * var(--gutter)); color: var(--muted-foreground); line-height: 1.5rem }

.bar { position: absolute; top: 0.45rem; height: 0.6rem; min-width: 2px }
.bar.whole { background: var(--bad) }
.bar.fitting { background: var(--fill) }

.bar span {
  position: absolute;
  top: 50%;
  padding: 0 0.15rem;
  border-radius: 3px;
  background: color-mix(in srgb, var(--paper) 80%, transparent);
  font: 0.78rem/1.2 var(--figures);
  translate: 0 -50%;
}

.low { right: calc(100% + 3px) }
.high { left: calc(100% + 3px) }
.out { color: var(--bad) }
