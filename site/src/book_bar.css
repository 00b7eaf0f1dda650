.book-bar { display: flex; flex-wrap: wrap; gap: 0.5rem; align-items: center; padding-bottom: 1rem }
label { display: flex; flex: 0 1 26rem; gap: 0.5rem; align-items: center; min-width: 0; white-space: nowrap }
select { flex: 1; width: 0; text-overflow: ellipsis }
