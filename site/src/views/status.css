.notes { display: grid; justify-items: center; gap: 3px }

p {
  display: flex;
  align-items: center;
  gap: 7px;
  margin: 0;
  padding: 3px 12px;
  border-radius: 14px;
  color: var(--faint);
  font-size: var(--note-text);
  line-height: 1.3;
}

p :global(svg) { flex: none }
.note-hint { background: #3d3a1c; color: #ffeab3 }
.note-mistake { background: #541b24; color: #ffd3d6 }
.note-hopeless { background: #54330c; color: #ffdcae }
.note-crossed { background: #312a6e; color: #e2dcff }
.note-solved { background: #124b3a; color: #c2f7df }

/* Three notes have to fit between the map and the tray. */
@media (max-width: 820px) {
  .notes { gap: 2px }
  p { gap: 5px; padding: 2px 8px }
}
