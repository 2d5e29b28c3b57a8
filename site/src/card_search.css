.alert { max-width: none; margin: 0 }
.found div { display: grid; overflow-wrap: anywhere }
.found > li { justify-content: start }
.found a { font-weight: 600 }

/* The rest of the form stays within reach, however many names match. */
form .found { max-height: 16rem; overflow-y: auto }
