.deal-picker { width: min(340px, 100vw - 24px); max-width: none }

h2 { margin: 0 }
p { margin: 4px 0 12px; color: var(--faint) }
form { gap: 6px }

/* The refusal's line is always there, so that the buttons don't move when it appears. */
#deal-refusal { min-height: 1lh; color: var(--bad); font-size: 13px }
