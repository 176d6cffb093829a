main {
  display: grid;
  grid-template: auto 1fr auto / minmax(0, 1fr);
  gap: 8px;
  max-width: 2000px;
  min-height: 100dvh;
  margin: 0 auto;
  padding: 8px 12px 0;
  background: none;
}

@media (max-width: 700px) {
  main { padding-inline: 4px }
}
