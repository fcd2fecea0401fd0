canvas { border-radius: 18px }

.pointing { cursor: pointer }

/* The look dims whatever is busy, but a gust is there to be watched. */
[aria-busy="true"] { opacity: 1; cursor: default }
