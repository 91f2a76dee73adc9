.plan-fields { display: grid; grid-template-columns: 1fr 1fr; gap: 0.75rem 1rem; align-items: start }
.plan-fields > * { min-width: 0 }
.plan-fields > :first-child { grid-column: 1 / -1 }
.map-key, .prospect { margin: 0 }
.map-key { font-weight: 600 }

@media (min-width: 60rem) {
  .plan-fields { grid-template-columns: 5fr 3fr 2.4fr 1.6fr 3fr }
  .plan-fields > :first-child { grid-column: auto }
}
