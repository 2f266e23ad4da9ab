.damage {
  display: flex;
  align-items: center;
  justify-content: space-between;
  gap: 0.75rem;
  margin: 0 0 0.75rem;
}

.damage p { margin: 0; }
.damage p + p { margin-top: 0.3rem; }
.damage button { flex: none; }
