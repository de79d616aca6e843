/* This keeps the button below in its place as the words change. If they need more room, change
   --status-height in attempt.css, and the field will allow for it. */
[role=status] { min-height: var(--status-height) }
h3 { margin-bottom: 0.35rem; font-size: 1.45rem }
p { color: var(--muted-foreground) }

.for-touch { display: none }

@media (pointer: coarse) {
  .for-mouse { display: none }
  .for-touch { display: block }
}

/* These are the small windows in which attempt.css makes the panel compact. */
@media (max-width: 38rem), (max-height: 32rem), (max-height: 44rem) and (orientation: portrait) {
  h3 { margin-bottom: 0.1rem; font-size: 1.2rem }
  p { font-size: 0.9rem }
  .for-mouse + .for-mouse { display: none }
}
