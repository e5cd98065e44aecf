.brief { display: grid; gap: 0.2rem }
.met { background: color-mix(in srgb, var(--enough) 12%, transparent) }
.met h2, .done { color: var(--enough) }
.failed { color: var(--short); font-weight: 600 }

header, label, .goal { display: flex; align-items: center; gap: 0.4rem; margin: 0 }
header { justify-content: space-between }
label { color: var(--muted-foreground); font-size: 0.8rem; font-weight: 400 }
input { width: 4.8rem; height: 1.7rem; min-height: 0; padding: 0 0.4rem; text-align: end }
