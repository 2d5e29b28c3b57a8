/* The gap is the button's, so a deadline that wraps starts under the buttons. */
.last { margin-inline-end: auto }
