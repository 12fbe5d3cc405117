.pats { display: inline-flex; gap: .14em }
.pats i { width: .5em; height: .4em; border-radius: .1em; background: #a08c6a44 }
.pats .earned { background: var(--butter); box-shadow: inset 0 -.1em #e0a500, 0 0 0 1px #a87900 }
