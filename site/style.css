@import "stet/look";

/* Nothing here may be yellow, which is kept for the things that lure tourists. */
@palette { color: #284884; gray: neutral; buttons: ink }

main {
  display: grid;
  height: 100dvh;
}

.square {
  position: relative;
  min-height: 0;
}

.square canvas {
  position: absolute;
  width: 100%;
  height: 100%;
}
