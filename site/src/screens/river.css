.river {
  position: relative;
  height: var(--river-height, 5.5rem);
  background: linear-gradient(to left, color-mix(in srgb, var(--wake) 10%, transparent) 1px, transparent 0) 0 0 / calc(100% / var(--days)), var(--river);
}

svg { position: absolute; width: 100%; height: 100% }
line { stroke: var(--wake); stroke-linecap: round; stroke-width: 2.5; vector-effect: non-scaling-stroke }
.moored { opacity: .4; stroke-width: 1.5 }
.unladen { stroke-dasharray: .5 5.5 }
.new { stroke: var(--ember); stroke-width: 3 }

/* Each number is a third of the way along its run. */
.load {
  position: absolute;
  min-width: 1.25rem;
  border-radius: 1rem;
  background: var(--wake);
  color: var(--card);
  font-size: .75rem;
  font-weight: 700;
  line-height: 1.25rem;
  text-align: center;
  translate: -50% -50%;
}

.down { top: 38% }
.up { top: 62% }
.theirs { background: var(--ember) }
.over { background: var(--destructive); outline: 2px solid var(--destructive); outline-offset: 2px }
