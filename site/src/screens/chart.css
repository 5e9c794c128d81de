.chart { margin: 0; font-size: .8125rem }
.scroller { overflow-x: auto; border: 1px solid var(--border); border-radius: var(--radius); background: var(--card) }

.rows {
  --label-width: 6.25rem;
  display: grid;
  grid-template-columns: var(--label-width) 1fr;
  min-width: calc(var(--label-width) + var(--days) * var(--least-day-width));
}

.label {
  position: sticky;
  left: 0;
  z-index: 2;
  align-content: center;
  overflow: hidden;
  padding-inline: .625rem .25rem;
  border-right: 1px solid var(--border);
  background: var(--card);
  font-weight: 600;
  text-overflow: ellipsis;
  white-space: nowrap;
}

.label small, .month { color: var(--muted-foreground); font-weight: 400 }
.banks { display: grid; align-content: space-between; padding-block: .25rem; background: var(--river); color: var(--wake) }

.days { display: grid; grid-auto-columns: minmax(0, 1fr); grid-auto-flow: column; border-bottom: 1px solid var(--border) }
.days span { display: grid; padding-block: .1875rem; font-weight: 600; line-height: 1.2; text-align: center }
.days small { font-size: .6875rem; font-weight: 400 }
.weekend { background: var(--paper) }
.days .today { background: var(--canopy); color: white }

.lane {
  position: relative;
  height: var(--lane-height, 1.75rem);
  background: linear-gradient(to left, color-mix(in srgb, var(--border) 60%, transparent) 1px, transparent 0) 0 0 / calc(100% / var(--days));
}

.bar, .gap { position: absolute; inset-block: .1875rem; border-radius: .375rem }

.bar {
  display: flex;
  gap: .25rem;
  justify-content: space-between;
  align-items: center;
  overflow: hidden;
  padding-inline: .4375rem;
  background: var(--leaf);
  color: white;
  font-size: .75rem;
  text-decoration: none;
}

.bar span { overflow: hidden; text-overflow: ellipsis; white-space: nowrap }
.bar small { color: inherit; font-size: inherit; font-weight: 700 }
a.bar:hover { filter: brightness(1.1) }
.held { border: 1px dashed var(--straw-edge); background: var(--straw); color: var(--foreground) }
.highlighted { outline: 2px solid var(--ember); outline-offset: 1px }
.proposed { background: var(--ember); color: var(--card); font-weight: 700 }
.blocked { border: 2px dashed var(--ember); background: var(--card); color: var(--ember-text) }
.gap { --hatch: var(--muted-foreground); background: repeating-linear-gradient(135deg, var(--hatch) 0 1px, transparent 1px 5px) }
.gap.new { --hatch: var(--ember) }

figcaption { display: flex; flex-wrap: wrap; gap: .125rem 1rem; margin-top: .375rem; color: var(--muted-foreground); font-size: .75rem }
figcaption span { display: flex; gap: .375rem; align-items: center }
figcaption i, figcaption .bar, figcaption .gap { position: static; width: 1.125rem; height: .625rem; padding: 0; border-radius: .1875rem }
figcaption .line { height: 0; border-top: 2px solid var(--wake); border-radius: 0 }
figcaption .unladen { border-top-style: dotted }

@media (width < 40rem) {
  .rows { --label-width: 5.25rem }
  .label { padding-left: .375rem; font-size: .75rem }
}

@media (prefers-reduced-motion: no-preference) {
  .proposed { transition: left .2s, width .2s }
}
