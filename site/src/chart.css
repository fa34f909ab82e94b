.chart { --name-width: 11rem; margin: 0; font-size: .8125rem }
.rows { position: relative; isolation: isolate; display: grid; gap: .375rem; padding-block: 1.75rem 1.5rem }

.grid-lines { position: absolute; inset: 0 0 0 var(--name-width); overflow: hidden }
.grid-lines > span { position: absolute; inset-block: 0; white-space: nowrap }
.future { right: 0; border-left: 1.5px solid var(--foreground); z-index: 5; pointer-events: none }
.future b { position: absolute; bottom: 0; right: 100%; padding-right: .3rem; font-weight: 600 }

/* A date that doesn't fit in its tick's room wraps out of sight, as a band's value does. One that
   does fit covers any line that would cross it. */
.tick { display: flex; flex-wrap: wrap; align-items: start; border-left: 1px solid var(--border); color: var(--muted-foreground) }
.tick::before { content: ""; height: 100% }
.tick > span { z-index: 6; flex: none; margin-inline: .3rem .2rem; background: var(--background) }

/* It's dashed, so that it isn't taken for the installed value's line. */
.current { border: 2px dashed var(--primary-text); border-radius: 3px }
.grid-lines > .current { inset-block: 1.5rem 1.25rem; min-width: 4px; z-index: 5; pointer-events: none }

.lane { position: relative; display: grid; grid-template-columns: var(--name-width) 1fr; align-items: center }
.lane.installed + .lane.official { margin-top: 1rem }
.name { min-width: 0; padding-right: .75rem; line-height: 1.25; overflow-wrap: anywhere }
.name :global(a) { color: inherit; font-weight: 550; text-decoration: none }
.name :global(a:hover) { text-decoration: underline }
.track { position: relative; height: 2rem }
.track > * { position: absolute; inset-block: 0 }

/* A value that doesn't fit beside the empty ::before wraps under it, out of sight. */
.band { display: flex; flex-wrap: wrap; overflow: hidden; align-items: center; border-radius: 3px; background: var(--accent); box-shadow: inset -2px 0 var(--background) }
.band::before { content: ""; height: 100% }
.band > span { position: relative; z-index: 4; flex: none; padding-inline: .3rem .2rem; white-space: nowrap; font-variant-numeric: tabular-nums; pointer-events: none }
.official .band { background: var(--primary); color: var(--primary-foreground) }

/* Each status has its own pattern too, so that it doesn't rest on color alone. */
.stretch { min-width: 4px; border-radius: 3px 3px 0 0; border-bottom: 5px solid var(--tone); background: color-mix(in srgb, var(--tone) 30%, transparent) }
.stretch.danger { --tone: var(--destructive-fill) }
.stretch.warning { --tone: var(--warning-mark); background: repeating-linear-gradient(135deg, color-mix(in srgb, var(--tone) 50%, transparent) 0 4px, color-mix(in srgb, var(--tone) 18%, transparent) 4px 8px) }
.stretch.success { --tone: var(--success-mark); border-bottom-width: 2px; background: color-mix(in srgb, var(--tone) 22%, transparent) }

/* Short marks overlap. One that's waiting is in front of any that's reviewed, even if that one is
   pointed at, and it takes the pointer in its rounded corners too. */
a.stretch { --layer: 2; z-index: var(--layer) }
a.stretch.success { --layer: 0 }
a.stretch:hover { outline: 2px solid var(--tone); z-index: calc(var(--layer) + 1) }
a.stretch::before { content: ""; position: absolute; inset: 0 }

.unannounced { pointer-events: none; background: repeating-linear-gradient(45deg, transparent 0 3px, var(--primary-foreground) 3px 5px) bottom / 100% 7px no-repeat }

figcaption { display: flex; flex-wrap: wrap; gap: .25rem 1.25rem; margin: .5rem 0 0 var(--name-width); color: var(--muted-foreground) }
figcaption span { display: flex; align-items: center; gap: .4rem }
figcaption i { width: 1rem; height: 1rem; border-radius: 3px }
figcaption .unannounced { background-color: var(--primary); background-size: 100% 100% }
.chart:not(:has(.track .unannounced)) .late-key { display: none }

@media (width < 45rem) {
  .chart { --name-width: 0rem }
  .lane { grid-template-columns: 1fr; gap: .2rem }
  .name { width: fit-content; background: var(--background) }
}

@media print { .chart { print-color-adjust: exact } }
