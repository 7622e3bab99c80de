/* The look's columns are all one width. Here, a figure that needs more room moves the next one down. */
.stats { display: flex; flex-wrap: wrap }
.stats > div { flex: 1 1 7.5rem; min-width: max-content }
