.option { --tone: var(--destructive); }
.option.correct { --tone: var(--success); border-color: var(--tone); }
small { margin-inline-start: auto; color: var(--tone); font-weight: 600; white-space: nowrap; }
