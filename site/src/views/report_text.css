.report { overflow: hidden; --code-max-height: 36rem }
header { padding: 0.625rem 1rem; border-bottom: 1px solid var(--border) }
h2 { margin: 0; font-size: 1rem }
