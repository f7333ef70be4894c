@import "stet/look";

/* The build works out the page's colors from this one. `stet doc PAGE-PARTS.look` has the other settings, and the classes. */
@palette { color: #2a5bd7 }

#paper { width: 1200px; touch-action: none; cursor: crosshair }
