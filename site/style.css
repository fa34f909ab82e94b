@import "stet/look";

/* Ink blue leaves red, amber and green free to say how a day stands. */
@palette { color: #27507f; gray: warm }

:root { --font-heading: "Iowan Old Style", Charter, Georgia, serif }

.brand { font-family: var(--font-heading); line-height: 1.15; white-space: normal }
.whoami { flex-wrap: nowrap; justify-content: space-between }
.whoami a { display: flex; align-items: center; gap: .6rem; min-width: 0; color: inherit; text-decoration: none }
.whoami small { display: block; color: var(--muted-foreground) }
.whoami small, .role { text-transform: capitalize }

/* A long value takes the room that it needs, and is only broken if it's wider than the screen. */
.stats { display: flex; flex-wrap: wrap }
.stats > div { flex: 1 1 9rem; max-width: 100%; overflow-wrap: break-word }
hgroup, .account, .file-name, .found-case { overflow-wrap: anywhere }

h1 a { color: inherit; text-decoration: none }
h1 a:hover { text-decoration: underline }
.after-text { margin-inline-start: .3rem }
.entry-buttons { display: inline-flex; vertical-align: middle }
.entry-buttons button { margin-inline: 0 }
.detail { display: block; color: var(--muted-foreground); font-weight: normal }
.detail.danger { color: var(--destructive) }
.detail.warning { color: var(--warning) }

.found-case small { white-space: normal }

.form-dialog { width: 32rem }
.form-dialog form { margin-bottom: 0 }
.form-dialog footer { justify-content: end }
.field-pair { display: grid; grid-template-columns: repeat(auto-fit, minmax(10rem, 1fr)); gap: 1rem }
.getting-started { max-width: 40rem }
.getting-started li + li { margin-top: .5rem }
.password-form, .folio-search { max-width: 26rem }

.sign-in { width: 100%; max-width: 24rem; margin-inline: auto }
main > .sign-in { margin-top: 10vh }
.sign-in hgroup > svg { width: 2rem; height: 2rem; color: var(--primary-text) }
.signed-out { visibility: hidden }
.sign-in-again { width: 26rem; border: 0; background: none; box-shadow: none }
.sign-in-again[open] { display: grid; gap: 1rem }
.sign-in-again > .row { order: -1 }
.sign-in-again::backdrop { background: var(--background) }
fieldset[name=code] { display: contents }
