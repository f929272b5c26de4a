.tally-bar {
  display: flex;
  gap: 1px;
  width: 100%;
  height: var(--bar-height, 12px);
}

.tally-bar > span {
  border-radius: 2px;
  background: var(--fate);
  transition: width 200ms;
}

.tally-bar > .fate-surviving { opacity: var(--surviving-opacity, 1) }
