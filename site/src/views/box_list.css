.box-list { display: flex; flex-wrap: wrap; align-items: center; gap: 0.35rem; min-height: 2rem; font-size: 0.8rem; outline: none }
.box-buttons { display: flex; margin-left: auto }

.box-chip { display: flex; align-items: center; gap: 0.3rem; padding-left: 0.45rem; border: 1px solid var(--rule); border-radius: 1rem }
.box-chip button { border-radius: 1rem }
.box-chip select { flex: none; width: auto; min-height: 0; height: 1.7rem; padding-block: 0; padding-left: 0.2rem; border: 0; box-shadow: none; background-color: transparent; font-size: inherit; font-weight: 600 }
.extent { font-variant-numeric: tabular-nums }

@media (max-width: 40rem) {
  .box-chip { gap: 0.1rem; font-size: 0.72rem }
}
