div { display: flex; align-items: center; gap: 0.35rem }
.hint { flex: 1; flex-wrap: wrap }
.covered { visibility: hidden }
.notice { position: absolute; inset: 0 0.6rem }
select { width: auto; max-width: 14rem }
