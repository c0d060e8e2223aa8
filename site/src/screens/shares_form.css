.shares {
  display: grid;
  grid-template-columns: repeat(auto-fill, minmax(9rem, 1fr));
  gap: 1rem;
  align-items: end;
}

.unit { padding-inline-end: 0.5rem; }
