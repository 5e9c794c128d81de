.replies { max-width: 52rem }
.reply { overflow: hidden; border: 1px solid var(--border); border-radius: var(--radius); background: var(--card) }

/* The stripes are those of an airmail envelope. */
.reply::before {
  content: "";
  display: block;
  height: .3125rem;
  background: repeating-linear-gradient(120deg, var(--leaf) 0 14px, transparent 14px 22px, var(--straw-edge) 22px 36px, transparent 36px 44px);
}

.reply header { display: flex; flex-wrap: wrap; gap: .375rem; align-items: center; padding: .625rem 1rem; border-bottom: 1px solid var(--border) }
.reply h2 { flex: 1 1 16rem; margin: 0; font-size: .9375rem; overflow-wrap: anywhere }
.reply small { color: var(--muted-foreground); font-weight: 400 }
.letter { max-width: 46rem; margin: 0; padding: 1rem; font: 1rem/1.35 var(--font-heading); overflow-wrap: anywhere; white-space: pre-line }
