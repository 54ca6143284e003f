.stop { display: grid; gap: 0.5rem; scroll-margin-top: 6rem }
.stop > * { margin-block: 0 }
