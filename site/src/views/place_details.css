small { display: block; color: var(--muted-foreground); font-size: 0.78rem; font-weight: 400 }

.culprits { max-height: 19rem; margin-top: 0.3rem }
.culprits :global(:is(td, tbody th)) { height: auto; padding-block: 0.3rem; line-height: 1.25 }
.culprits :global(:is(td, th)) { padding-inline: 0.2rem }
.culprit-name { white-space: normal }
