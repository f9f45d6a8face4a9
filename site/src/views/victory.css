.victory {
  display: flex;
  flex-wrap: wrap;
  align-content: center;
  align-items: center;
  justify-content: center;
  gap: 6px 14px;
  min-height: var(--tray-height);
  animation: rise 0.5s ease-out;
}

.star { display: grid; font-size: clamp(20px, 3vw, 34px); line-height: 1 }
hgroup { margin: 0 24px 0 0 }
h2 { margin: 0; color: var(--gold); font-size: clamp(20px, 3vw, 28px); line-height: 1.1 }
p { margin: 0; color: var(--faint) }
.choices { display: flex; gap: 8px }

@keyframes rise { from { opacity: 0 } }
