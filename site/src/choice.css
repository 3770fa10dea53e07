.about { display: grid; flex: 1; max-width: 15rem; padding: 0.15rem 0.5rem; border-left: 4px solid var(--tint); line-height: 1.25; white-space: normal; -webkit-user-select: none; user-select: none }
small { color: inherit; opacity: 0.8 }
.hinted { background: #ffd95e; color: #2b1d1a }
