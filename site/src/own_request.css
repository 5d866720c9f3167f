.request { --gap: .55rem; margin-top: .4rem; padding-top: .9rem; border-top: 1px solid var(--border) }
