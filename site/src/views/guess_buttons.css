.guessing { display: flex; gap: 4px }

button { min-height: 30px; padding-block: 0; white-space: nowrap; touch-action: manipulation }

@media (max-width: 600px) {
  button { padding-inline: 9px; font-size: 13px }
  button :global(svg) { display: none }
}
