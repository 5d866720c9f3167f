.changes, .earlier { font-size: .85rem }
.earlier { margin: .2rem 0 0; padding: 0; list-style: none }
.earlier li { margin: 0 }
