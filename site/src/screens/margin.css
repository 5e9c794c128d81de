.badge { justify-self: end; font-variant-numeric: tabular-nums }
