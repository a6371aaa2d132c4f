.copyable { display: grid; grid-template-columns: minmax(0, 1fr) 6.5rem; align-items: end; gap: 0.5rem }
input { font-family: ui-monospace, monospace; text-overflow: ellipsis }
footer { display: flex; justify-content: end }
