// Lemmas that give each height its route.
part of heights

proof fn a_route_is_enough(
  height: Height,
  route: Route,
  node: Node,
  network: Network,
  trusts: [Trust],
) {
  require height.is_carried_along(route.steps, node, network, trusts)

  claim height.has_a_route(node, network, trusts)
}

proof fn a_route_goes_on(
  below: Height,
  height: Height,
  step: Step,
  node: Node,
  network: Network,
  trusts: [Trust],
) {
  require below.has_a_route(height.base, network, trusts)
  require step.link == height.link,
    step.link < trusts.size,
    network.is_route([step], height.base, node)
  require height.units == below.units + network.rise_along([step])
  require Int(height.trust) == max(Int(below.trust), Int(trusts[step.link]))

  claim height.has_a_route(node, network, trusts)

  prove every route: Route {
    if below.is_carried_along(route.steps, height.base, network, trusts) {
      height.has_a_route(node, network, trusts)
    }
  } by {
    // The new height's route is its base's, with one more step.
    a_route_is_enough(height, Route { steps: route.steps + [step] }, node, network, trusts)
  }
}
