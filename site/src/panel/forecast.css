.days { display: grid; grid-template-columns: repeat(5, minmax(0, 1fr)); gap: 2px }

.day {
  display: grid;
  gap: 2px;
  padding: 0.25rem 2px;
  border: 1.5px dashed transparent;
  border-radius: 10px;
  text-align: center;
}

.outlined { border-color: var(--royal) }
.when { font-size: 0.78rem; font-weight: 700; color: var(--royal) }
.tax { display: flex; justify-content: center; gap: 0.7rem; font-size: 0.9rem }
.tax b { color: var(--family) }

svg { width: 100%; height: auto }
.wild { fill: #e2dfae }
.held { fill: var(--family-soil) }
.shade { fill: rgb(26 14 92 / 0.45); stroke: #241c52; stroke-width: 12; stroke-linejoin: round }
