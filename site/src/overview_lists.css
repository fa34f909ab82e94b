li { flex-wrap: nowrap }
li > span { flex: none }
.badges { display: grid; justify-items: end; gap: .25rem }
li a { color: inherit; font-weight: 550; text-decoration: none }
li a:hover { text-decoration: underline }
ul:empty { display: none }
li small { display: block; white-space: normal }
