@import "stet/look";

/* The build works out the page's colors from this one, which is that of cured hay. */
@palette { color: #96620f; gray: warm }

.sign-in { width: 100%; max-width: 24rem; margin-inline: auto }
.signed-out { visibility: hidden }
.sign-in-again { width: 26rem; border: 0; background: none; box-shadow: none }
.sign-in-again[open] { display: grid; gap: 1rem }
.sign-in-again > .row { order: -1 }
.sign-in-again::backdrop { background: var(--background) }
fieldset[name=code] { display: contents }

.account-link { display: flex; align-items: center; gap: 0.5rem; color: inherit; text-decoration: none }
.first-season { width: 100%; max-width: 32rem; margin-inline: auto }
.form-dialog { width: 27rem }
.written { white-space: pre-line; overflow-wrap: anywhere }
