@import "stet/look";

@palette { color: #b8432a; gray: warm }

body { margin: 0 }

.game { position: fixed; inset: 0; overflow: hidden; background: #94703e }
.scene { position: absolute; inset: 0; width: 100%; height: 100%; touch-action: none }
