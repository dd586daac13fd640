/* Where the page's parts go. */

.app {
  display: grid;
  height: 100dvh;
}

.sky {
  position: relative;
  overflow: hidden;
  background: #bfe0ee;
}

.stage {
  position: absolute;
  inset: 0;
}

.monastery {
  width: 100%;
  height: 100%;
  overflow: visible;
}
