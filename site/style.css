@import "stet/look";
@palette { color: #e9a45b; gray: cool }

html, body { height: 100%; margin: 0; overflow: hidden; background: #040712; }
main { position: fixed; inset: 0; display: grid; background: none; }
canvas { position: fixed; inset: 0; z-index: -1; width: 100%; height: 100%; }
.no-gpu { position: fixed; inset: 45% auto auto 50%; translate: -50%; z-index: 1; }

/* The map is the largest square that fits on the stage. */
.stage { container-type: size; display: grid; place-items: center; }
#map { position: relative; width: 100cqmin; height: 100cqmin; }
