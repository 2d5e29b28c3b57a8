.stats { margin: 0 }
.stats > div { padding-top: 0; border: 0 }
