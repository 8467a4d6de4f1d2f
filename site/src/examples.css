p { margin: 0; padding: 0.25rem 0.5rem 0; font-weight: 500 }
.limit { padding-block: 0 0.35rem; font-size: 0.75rem; font-weight: normal }
.limit, small { color: var(--muted-foreground) }

.thumbnail {
  flex: none;
  width: 4.5rem;
  height: 3rem;
  margin-block: 0.25rem;
  border-radius: 4px;
  background: #d3b285;
}

.words { display: grid; text-align: start }
