@import "stet/look";

/* The build works out the page's colors from this one. `stet doc PAGE-PARTS.look` has the other settings, and the classes. */
@palette { color: #2a5bd7 }

#flat-copy { width: 560px; aspect-ratio: 760 / 700; }
#sky { width: 640px; height: 600px; }
