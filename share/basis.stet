// Which of an owner's two forecasts applies. The server and the page both ask here.

// P is a PlanForecast and L a Forecast. A shared file can't import the server's types.
pub type Basis<P, L> = plan(P) | loads(L) | no_forecast

// A plan comes first. `by_loads` is a function, so that it's only worked out if it's needed.
pub fn basis_of<P, L, E>(take by_plan: P?, by_loads: fn() -> L? fails E) -> Basis<P, L> fails E {
  if take by_plan is some(it) { return :plan(it) }
  if by_loads() is some(it) { :loads(it) } else { :no_forecast }
}
