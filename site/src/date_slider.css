label { display: flex; flex: 1 1 18rem; align-items: center; gap: 1rem; margin: 0 }
span { flex: none; width: 12rem }
small { display: block; font-size: 0.72rem; font-weight: 400; color: var(--soft-ink) }
b { font: 700 1.2rem/1.15 var(--font-heading) }
input { flex: 1; min-width: 0 }

@media (max-width: 56rem) {
  label { flex-basis: 14rem; gap: 0.4rem }
  span { width: 9.6rem }
  b { font-size: 1rem }
}
