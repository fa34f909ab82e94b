li { align-items: start }
li > small { color: var(--muted-foreground); white-space: nowrap }
p { margin: 0 }
.subject { display: flex; flex-wrap: wrap; gap: 0 .4rem; font-weight: 600 }
.subject a { color: inherit; text-decoration: none }
.subject a:hover { text-decoration: underline }
blockquote { margin: .35rem 0 0; color: var(--muted-foreground); white-space: pre-line }
