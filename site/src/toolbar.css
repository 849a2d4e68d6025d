.running-total { margin: 0; padding: 0.125rem 0.625rem; border-radius: 1rem; background: var(--success-soft); color: var(--success); font-size: 0.8125rem }
.running-total.over { background: var(--destructive-soft); color: var(--destructive) }
.tools { display: flex; align-items: center; gap: 0.25rem; margin-inline-start: auto }

@media (max-width: 32rem) { .running-total { padding: 0 0.375rem; font-size: 0.6875rem } .tools { gap: 0 } }
@media print { .tools { display: none } }
