.plan { --gap: 0.75rem }
h3 { font-size: 1.35rem; font-weight: 700; letter-spacing: -0.015em }
.tag { margin: 0; padding: 0.25rem 0.7rem; font-size: 0.85rem }
.new { background: var(--sign-yellow); color: var(--sign-ink); font-weight: 600 }
