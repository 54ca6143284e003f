.notice { display: grid; gap: 0.5rem }
.notice > p { margin-block: 0 }
