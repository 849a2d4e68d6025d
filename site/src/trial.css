input { flex: none; margin: 0.125rem 0 0 }

.tray {
  position: fixed;
  z-index: 4;
  inset: auto 0.75rem 0.75rem;
  display: flex;
  flex-wrap: wrap;
  align-items: center;
  justify-content: end;
  gap: 0.5rem;
  max-width: 50rem;
  margin-inline: auto;
  padding: 0.75rem 1rem;
  border: 1px solid var(--input);
  border-radius: 12px;
  background: var(--night);
  box-shadow: 0 8px 30px rgb(0 0 0 / 0.35);
  color: var(--foreground);
}

.tray > div { flex: 1 1 18rem }
p { margin: 0 }
.headline strong { color: var(--success); font-size: 1.125rem }
.detail { color: var(--muted-foreground); font-size: 0.8125rem }

@media print { input, .tray { display: none } }
