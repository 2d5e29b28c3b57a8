.alert { max-width: none; margin: 0 }
.found div { display: grid; overflow-wrap: anywhere }
.found > li { justify-content: start }
.found a { font-weight: 600 }

/* In "New request", the rest of the form stays within reach, however many names match. */
:global(form) .found { max-height: 16rem; overflow-y: auto }
