.caption { display: flex; flex-wrap: wrap; align-items: center; gap: 0.7rem; min-height: 2.9rem; font-size: 1.05rem; }
.caption p { display: grid; flex: 1 1 14rem; margin: 0; line-height: 1.3; overflow-wrap: anywhere; }
.caption small { color: var(--muted-foreground); }
.buttons { display: flex; gap: 0.4rem; font-size: 0.9rem; }

.controls { display: flex; align-items: center; gap: 0.25rem; }
.controls input { flex: 1; min-width: 0; margin-left: 0.6rem; }
.play { min-width: 5.6rem; }

@media (max-width: 560px) {
  .buttons { width: 100%; margin-bottom: 0.3rem; }
  .buttons button { flex: 1; }
}
