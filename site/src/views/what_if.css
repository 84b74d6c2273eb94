.what-if { display: flex; flex-wrap: wrap; align-items: center; justify-content: center; gap: 0.3rem 0.5rem; padding: 0.35rem 1rem; background: color-mix(in srgb, var(--primary) 13%, transparent) }
p { margin-right: 0.5rem; font: italic 600 1.02rem var(--font-heading) }
