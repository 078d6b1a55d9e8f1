// A number of bales and the shares that it's made of, as figures and as a bar.

pub type Color = collected | requested | reserved | free
pub data Share { key label: Text, count: Int, color: Color }

pub view Breakdown(label: Str, total: Int, shares: [Share]) {
  <div class="breakdown">
    <dl class="stats">
      <div><dt>{label}</dt><dd>{total.with_commas()}</dd></div>
      for share in shares {
        <div>
          <dt><span class="swatch {share.color.name}"></span>{share.label}</dt>
          <dd>{share.count.with_commas()}</dd>
        </div>
      }
    </dl>
    <svg class="bar" aria-hidden="true" viewBox="0 0 {max(total, 1)} 1" preserveAspectRatio="none">
      for i, share in shares {
        start = shares[..i].sum(earlier => earlier.count)
        <rect class={share.color.name} x="{start}" width="{share.count}" height="1"/>
      }
    </svg>
  </div>
}
