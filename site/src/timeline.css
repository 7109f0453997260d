.scale { position: relative; height: 1.5rem; font-size: 0.85em; color: var(--muted-foreground) }
.scale > * { position: absolute; bottom: 0.25rem; white-space: nowrap; translate: 0.3em }
.scale > .before { translate: calc(-0.3em - 100%) }
.scale strong { color: var(--foreground); white-space: normal }

.track { position: relative; height: 1rem; margin-block: 0.6rem; border-radius: 0.25rem; background: var(--muted) }
.track > * { position: absolute }
.bar { inset-block: 0; border-radius: 0.25rem; background: var(--ending-fill) }
.bar.reaches { background: var(--valid-fill) }
.today, .start { inset-block: -0.6rem }
.today { border-left: 1px dashed var(--muted-foreground) }
.start { border-left: 2px solid var(--foreground) }
