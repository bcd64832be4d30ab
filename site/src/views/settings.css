.settings { display: flex; flex-wrap: wrap; align-items: center; gap: 0.25rem; min-width: 0 }
label { display: flex; align-items: center; gap: 0.5rem; min-width: 0; margin-inline-end: 0.25rem; white-space: nowrap }
select { width: auto; min-width: 0 }
