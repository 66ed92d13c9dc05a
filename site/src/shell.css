.bell { position: relative }

.bell b {
  position: absolute;
  inset: -0.15rem -0.15rem auto auto;
  min-width: 1.1rem;
  padding-inline: 0.25rem;
  border-radius: 1rem;
  background: var(--destructive-fill);
  color: var(--destructive-foreground);
  font-size: 0.7rem;
  line-height: 1.1rem;
  text-align: center;
}
