li { align-items: start; flex-wrap: nowrap }
li > div { min-width: 0; overflow-wrap: anywhere }
p { margin: 0 }
.subject { font-weight: 600 }
.subject a { color: inherit; text-decoration: none }
.subject a:hover { text-decoration: underline }
blockquote { margin: .4rem 0; padding: 0 0 0 .75rem; border-left: 3px solid var(--border); white-space: pre-line }
