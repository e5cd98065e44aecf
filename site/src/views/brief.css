.brief { display: grid; gap: 0.2rem }
.met { background: color-mix(in srgb, var(--enough) 12%, transparent) }
.met h2, .done { color: var(--enough) }
.failed { color: var(--short); font-weight: 600 }

header, label, .goal { display: flex; align-items: center; gap: 0.4rem; margin: 0 }
header { justify-content: space-between }
header label { flex: none }
label, legend { color: var(--muted-foreground); font-size: 0.8rem; font-weight: 400 }
.area { width: 4.8rem; height: 1.7rem; min-height: 0; padding: 0 0.4rem; text-align: end }

fieldset { display: flex; flex-flow: row wrap; justify-content: space-between; gap: 0.3rem; margin: 0 0 0.3rem; padding: 0; border: 0 }
fieldset label { flex-direction: column; align-items: start; gap: 0 }
legend { margin: 0; padding: 0; letter-spacing: 0; text-transform: none }
