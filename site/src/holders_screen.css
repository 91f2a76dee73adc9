form { flex: 0 1 26rem; flex-wrap: nowrap; min-width: 0 }
select { flex: 1; min-width: 0 }
