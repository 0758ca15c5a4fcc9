@import "stet/look";

@palette { color: #f3bd3f }

body { margin: 0; background: #26152b }

main { display: grid; grid-template: minmax(0, 1fr) 140px / minmax(0, 1fr); height: 100dvh }

.stage { position: relative }
.stage canvas { position: absolute; inset: 0; width: 100%; height: 100% }
#show { touch-action: none; user-select: none; -webkit-user-select: none }
#show.within-reach { cursor: grab }
#show.held { cursor: grabbing }
