.sheet-drop { display: flex; flex-wrap: wrap; align-items: center; gap: 1rem; padding: 1.25rem; border: 1px dashed var(--border); border-radius: var(--radius) }
.sheet-drop > div { display: grid; flex: 1 1 16rem; min-width: 0; overflow-wrap: anywhere }
.sheet-drop small { color: var(--muted-foreground) }
