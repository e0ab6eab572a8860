.help { width: min(36rem, 100vw - 1.5rem); color: var(--ink) }
h2 { font-size: 1.3rem; font-weight: 800; outline: none }
p { color: inherit }
