.verdict { min-height: 8.85rem; padding: .9rem 1rem; border-radius: .9rem; background: #12333f; color: #e6f4f5 }
.verdict p { margin: 0 }
.verdict h2 { margin: .05rem 0 .3rem; color: var(--power); font-size: 1.7rem; line-height: 1.15 }
.eyebrow { font-size: .7rem; font-weight: 600; letter-spacing: .08em; text-transform: uppercase }
