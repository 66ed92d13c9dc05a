.turn { flex: 1; flex-wrap: nowrap; min-width: 0; padding-block: 0.25rem }
.turn > span { flex: none }

/* Or a tap on one household would shade them all. */
.turns { -webkit-tap-highlight-color: transparent }
