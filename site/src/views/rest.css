.rest { width: 34rem; color: var(--ink) }
.rest::backdrop { background: rgb(205 216 234 / 0.55) }

h2 { font-size: 1.6rem; font-weight: 400 }
ul { margin-block: 0.8rem 1.2rem; padding-inline-start: 1.1rem; line-height: 1.35 }
li { margin-block: 0.35rem }

@media (max-width: 480px), (max-height: 560px) {
  ul { font-size: 0.88rem; line-height: 1.2 }
}
