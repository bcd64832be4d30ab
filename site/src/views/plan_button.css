.add-to-plan { min-width: 5.75rem; white-space: nowrap }
.add-to-plan[aria-disabled="true"] { opacity: 1; background: var(--success-soft); color: var(--success); cursor: default }
