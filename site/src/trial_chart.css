figure { margin: 0 }
figcaption { display: flex; justify-content: space-between; gap: 1rem; color: var(--muted-foreground) }
.key { white-space: nowrap }
.key::before { content: ""; display: inline-block; width: 1.5rem; margin-right: 0.4rem; vertical-align: middle }
.key::before, .seat-line { border-top: 2px dashed var(--ember) }
.seat-line { position: absolute; inset-inline: 0; pointer-events: none }

.plot { position: relative; display: flex; gap: 0.4%; height: 8rem; margin-block: 1.9rem 1.5rem; border-bottom: 1px solid var(--border) }
.week { position: relative; flex: 1; min-width: 0; height: 100%; padding: 0; border-radius: 0 }
.week small { position: absolute; top: 100%; left: 50%; translate: -50% 0.25rem; white-space: nowrap; color: var(--muted-foreground) }
.planned small { color: var(--foreground); font-weight: 600 }

.column { position: absolute; inset: auto 0 0; border-radius: 3px 3px 0 0; background: light-dark(#ccd7e8, #33445f) }
.column b { position: absolute; bottom: 100%; left: 50%; translate: -50%; z-index: 1; padding-inline: 0.2em; background: var(--card); font-size: 0.8em; font-weight: 500; white-space: nowrap }
.week:hover .column { background: light-dark(#9fb3d3, #4a618a) }
.week.planned .column { background: light-dark(var(--navy), #a9bfe3) }
.week[aria-pressed=true] .column { background: var(--valid-fill) }

@media (width < 40rem) {
  .week:not(.planned, [aria-pressed=true]) b { display: none }
}
