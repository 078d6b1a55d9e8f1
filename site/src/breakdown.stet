// A number of bales and the shares that it's made of, as figures and as a bar.

pub type Color = collected | requested | reserved | free
pub data Share { key label: Text, count: Int, color: Color }

pub view Breakdown(label: Str, total: Int, shares: [Share]) {
  <div class="breakdown">
    <dl class="stats">
      <div><dt>{label}</dt><dd>{total.with_commas()}</dd></div>
      for share in shares {
        <div>
          <dt><span class="swatch {share.color.name}"></span>{share.label}</dt>
          <dd>{share.count.with_commas()}</dd>
        </div>
      }
    </dl>
    <div class="bar" aria-hidden="true">
      for share in shares if share.count > 0 {
        <span class={share.color.name} style.flex-grow="{share.count}"></span>
      }
    </div>
  </div>
}
