.report { max-width: 19rem; color: var(--ink); line-height: 1.2; text-align: center }
