/* The field gives up the room that the notices take, which is their min-height and margin-bottom. */
:global(main):has(> .save-notice) { --notice-height: 2.75rem }
:global(main):has(> .save-notice + .save-notice) { --notice-height: 5.5rem }
.save-notice {
  display: flex;
  align-items: center;
  min-height: 2.25rem;
  margin-bottom: 0.5rem;
  padding-inline: 0.6rem;
  border-left: 3px solid var(--primary-text);
  background: var(--secondary);
  font-size: 0.9rem;
  font-weight: 600;
  line-height: 1.2;
}

/* Two are drawn closer together where each takes one line. */
@media (min-width: 35rem) {
  :global(main):has(> .save-notice + .save-notice) { --notice-height: 3rem }
  :global(main):has(> .save-notice + .save-notice) > .save-notice { min-height: 1.25rem; margin-bottom: 0.25rem }
}

/* In a small window, a notice takes the place of the introduction, which this player has read before. */
@media (max-width: 52rem), (max-height: 32rem) {
  .save-notice + :global(*) :global(.lede) { display: none }
}
