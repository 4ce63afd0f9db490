.sides { gap: 0.4rem 1.5rem; font-weight: 550 }
.sides > span { display: inline-flex; flex-wrap: wrap; align-items: center; gap: 0.4rem }
