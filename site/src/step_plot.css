.plot { position: relative; display: grid; grid-template-columns: var(--name-width) 1fr; height: 12rem }
.scale { position: relative }
.scale span { position: absolute; right: .75rem; translate: 0 -50%; line-height: 1; color: var(--muted-foreground); font-variant-numeric: tabular-nums; white-space: nowrap }
svg { width: 100%; height: 12rem; min-width: 0 }

path { fill: none; vector-effect: non-scaling-stroke }
.guide { stroke: var(--muted-foreground); stroke-dasharray: 1 4 }
.official { --line: color-mix(in srgb, var(--primary-text) 55%, transparent); --thickness: 7px }
.installed { --line: var(--foreground); --thickness: 2px }
path.official, path.installed { stroke: var(--line); stroke-width: var(--thickness) }
.line-key { display: inline-block; width: 1.25rem; height: var(--thickness); margin-right: .5rem; vertical-align: middle; background: var(--line) }

rect { fill-opacity: .3 }
rect.danger { fill: var(--destructive-fill) }
rect.warning { fill: var(--warning-mark) }
rect.success { fill: var(--success-mark) }

/* The labels lie over the plot here. The lowest goes under its line, where there can be no other. */
@media (width < 45rem) {
  .scale span { right: auto; left: 0; translate: 0 calc(-100% - 5px) }
  .scale .lowest { translate: 0 5px }
}
