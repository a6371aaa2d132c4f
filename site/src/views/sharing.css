.copyable { display: grid; grid-template-columns: minmax(0, 1fr) 6.5rem; align-items: end; gap: 0.5rem }
input { font-family: ui-monospace, monospace; text-overflow: ellipsis }
footer { display: flex; justify-content: end }
h3 { margin: 1.25rem 0 0.25rem; font-size: 1rem }
li button { flex: none }
li div, li small { white-space: normal }
