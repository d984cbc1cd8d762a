.finder { flex: 0 1 15rem }
.finder :global(input) { width: 100%; background: var(--panel) }
.found { flex: 1; max-width: 26rem; margin-right: 0.6rem; white-space: normal; overflow-wrap: anywhere }

@media (max-width: 40rem) {
  .finder { flex: 1 1 100% }
}
