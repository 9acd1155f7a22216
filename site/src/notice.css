.notice {
  margin: 0;
  padding: 0.4rem 0.75rem;
  border: 1px solid #a8584a;
  border-radius: var(--radius);
  background: var(--card);
  color: #ffa595;
  line-height: 1.35;
}
