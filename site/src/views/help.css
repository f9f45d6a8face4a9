.help { width: min(680px, 100vw - 24px); max-width: none; font-size: 15px }

header { display: flex; align-items: center; justify-content: space-between }
h2 { margin: 0 }
h3 { margin: 16px 0 6px; color: var(--gold); font-size: 15px }
p, ol, ul { margin: 6px 0 }
li { margin: 3px 0 }
.keys { display: block; columns: 2; column-gap: 32px; font-size: 13px }
