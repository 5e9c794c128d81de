.calendar { --lane-height: 2.25rem; --river-height: 7rem }
.stats { margin-top: 1.5rem }
