// The peas of one funnel, and the heap that they make. Other modules can read a Pour, but can only
// change it by letting its next peas land, so nothing that's done for effect can steer one.
import random { Rng }
import ./odds { is_odd }
import ./route { Route, after_draws, are_next_draws, slot_count }

// `routes` has every pea, in the order that they leave the funnel, and the first `landed` of them
// are down. `heap` counts those in each slot, and `sprouts` lists the odd ones.
pub type Pour {
  pub readonly routes: List<Route>,
  pub readonly landed: Size,
  pub readonly heap: List<Size>,
  pub readonly sprouts: List<Route>,
}
  claim @landed <= @routes.size and @heap.size == slot_count
  // No pea is lost, and none is counted twice.
  claim @heap.sum() == @landed
  // Each slot holds just the peas whose bounces led there.
  claim every slot in 0..slot_count {
    @heap[slot] == @routes[..@landed].count(route => route.slot() == slot)
  }
  // Every odd pea that has landed has sprouted, with its own route, and no other pea has.
  claim @sprouts == @routes[..@landed].filter(is_odd)

pub fn Pour.new(edit rng: Rng, pea_count: Size) -> Pour {
  // There's one toss for each pea, and none is thrown back or altered.
  claim Route.toss.calls.map(call => call.result) == result.routes.map(route => some(route))
  claim result.routes.size == pea_count and result.landed == 0
  claim are_next_draws(result.routes, old rng) and rng == after_draws(old rng, pea_count)

  var routes = List<Route>()
  for _ in 0..pea_count { routes.push(Route.toss(edit rng)) }
  Pour { routes, landed: 0, heap: List.filled(slot_count, 0), sprouts: [] }
}

// Lets the peas land until `count` of them have, or all that there are.
pub fn Pour.land_up_to(edit self, count: Int) {
  claim @routes == old @routes and @sprouts.starts_with(old @sprouts)
  claim @landed == max(old @landed, min(count, @routes.size))

  while @landed < min(count, @routes.size) {
    route = @routes[@landed]
    @heap[route.slot()] += 1
    if is_odd(route) { @sprouts.push(route) }
    @landed += 1
  }
}

pub fn Pour.is_over(self) -> Bool { @landed == @routes.size }
