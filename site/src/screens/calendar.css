.calendar { --lane-height: 2.25rem; --river-height: 7rem }
