/* On a phone, wide buttons drop below the words and don't squeeze them. */
li { flex-wrap: wrap; align-items: center }
li > div { flex: 1 1 9rem }

/* The day is drawn as a leaf from a tear-off calendar. */
.leaf {
  flex: none;
  display: grid;
  width: 3.75rem;
  border: 1px solid var(--border);
  border-radius: 0.4rem;
  overflow: hidden;
  background: var(--card);
  font-size: 0.8125rem;
  line-height: 1.75;
  text-align: center;
  white-space: nowrap;
}

.leaf > span { background: var(--secondary); font-size: 0.6875rem; letter-spacing: 0.06em; text-transform: uppercase }
.waiting .leaf > span, .badge.waiting { background: light-dark(#dcebf6, #203a4d); color: light-dark(#1f5073, #b5d6ee) }
.badge { margin-inline-start: 0.25rem }

/* The rule sets the book's own words apart from a note, in which an owner can write anything. */
.undo { margin-top: 0.25rem; padding-inline-start: 0.5rem; border-inline-start: 2px solid var(--bales-reserved) }
.buttons { --gap: 0.25rem; margin-inline-start: auto }

@media print { .buttons { display: none } }
