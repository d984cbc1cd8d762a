.finder { flex: 0 1 15rem }
.finder :global(input) { width: 100%; background: var(--panel) }
.found { flex: 1; margin-right: 0.6rem }

@media (max-width: 40rem) {
  .finder { flex: 1 1 100% }
}
