@import "stet/look";

/* The build works out the page's colors from this one, which is that of cured hay. */
@palette { color: #96620f; gray: warm }

:root {
  --font-size: 0.9375rem;
  --font-heading: "Iowan Old Style", Charter, Georgia, serif;

  /* Bales have the same color on every screen, by where they are. */
  --bales-collected: light-dark(#8d8578, #857e73);
  --bales-requested: light-dark(#3f7ca6, #6ba7d0);
  --bales-reserved: light-dark(#d9a127, #d6a63f);
  --bales-free: light-dark(#5f9349, #7fb268);
}

/* A name or an address may be one long word, and the look would cut a list's small print short. */
h1, hgroup > p, .list > li > div, td.wrap { overflow-wrap: anywhere }
:where(.list) small { white-space: normal }

.sign-in { width: 100%; max-width: 24rem; margin-inline: auto }
.signed-out { visibility: hidden }
.sign-in-again { width: 26rem; border: 0; background: none; box-shadow: none }
.sign-in-again[open] { display: grid; gap: 1rem }
.sign-in-again > .row { order: -1 }
.sign-in-again::backdrop { background: var(--background) }
fieldset[name=code] { display: contents }

.account-link { display: flex; align-items: center; gap: 0.5rem; color: inherit; text-decoration: none }
.account-link > .wide-only { max-width: 12rem; overflow: hidden; text-overflow: ellipsis }
.first-season { width: 100%; max-width: 32rem; margin-inline: auto }
.form-dialog { width: 27rem }
.written { white-space: pre-line; overflow-wrap: anywhere }
.address { display: block; color: var(--muted-foreground); font-weight: normal }
.pair { display: grid; grid-template-columns: 1fr 1fr; gap: 1rem; align-items: start }
.rate-change { display: grid; grid-template-columns: 3fr 2fr auto; gap: 0.5rem; align-items: start }
.rate-change > button { margin-top: 1.6rem }
.first-reservation { align-items: stretch }
.notice { display: flex; max-width: none; gap: 0.75rem; padding: 0.75rem 1rem; border-radius: var(--radius); background: var(--selected) }
.notice > svg { flex: none; margin-top: 0.15em; color: var(--primary-text) }
.balance { margin-bottom: 1.5rem }

/* When the top bar is tight, the links lose their icons, and then one's own name is cut short. */
.brand { flex: none; white-space: nowrap }
@media (width > 48rem) {
  .shell > header > nav, .account-link > :first-child { flex: none }
  .shell > header > .row { flex: 0 1 auto; flex-wrap: nowrap; min-width: 0 }
  .account-link { min-width: 0 }
}
@media (48rem < width < 54rem) {
  .shell > header > nav svg { display: none }
}

/* Between a phone's cards and a wide screen, the order book's columns have to squeeze to fit. */
@media (48rem < width < 68rem) {
  .order-book :is(th, td) { padding-inline: 0.375rem }
  .order-book th button { height: auto; margin-inline: 0; padding: 0.375rem 0; line-height: 1.2; text-align: inherit; white-space: normal }
  .order-book th:not([aria-sort]) svg { display: none }
}

/* Two columns, of which the first matters more. */
.uneven { --column-width: 20rem }
.uneven > :first-child { flex-grow: 3 }
.panels { --gap: 2.5rem }
.panels > section { padding-top: 0.75rem; border-top: 2px solid var(--foreground) }
.pickups { --column-width: 26rem }

.people > li { gap: 0.75rem; align-items: center }
