.stats { margin: 0 }
.stats > div { padding-top: 0; border: 0 }
.to-tell div { display: grid; overflow-wrap: anywhere }
.to-tell a { font-weight: 600 }
