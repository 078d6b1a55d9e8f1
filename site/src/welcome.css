main {
  display: grid;
  grid-template-columns: repeat(auto-fit, minmax(min(20rem, 100%), 1fr));
  gap: 2rem 4rem;
  align-content: center;
  align-items: center;
  max-width: 58rem;
  min-height: 100dvh;
  margin-inline: auto;
  padding: 1.5rem;
}

h1 { font-size: clamp(1.75rem, 4vw, 2.75rem); line-height: 1.1 }
p { font-size: 1.125rem }
svg { width: clamp(9rem, 22vw, 17rem); height: auto }

.wall { fill: #a3402f }
.snow { fill: none; stroke: #d5e2ec; stroke-width: 8; stroke-linecap: round; stroke-linejoin: round }
.opening { fill: #38231a; stroke: #f6efe2; stroke-width: 3 }
.bale { fill: var(--bales-reserved) }
