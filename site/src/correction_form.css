/* On a narrow phone, two dates side by side would lose the ends of their years. */
.field-pair.dates { grid-template-columns: repeat(auto-fit, minmax(8.5rem, 1fr)) }

/* The buttons stay in view in a short window. They cover the dialog's padding, or names would show below them. */
.correction > :global(footer:last-child) { position: sticky; z-index: 5; bottom: -1.5rem; margin-bottom: -1.5rem; padding-bottom: 1.5rem; background: var(--popover) }
