fn goal() -> Node { Node { is_goal: true, links: [] } }
fn linking_to(take links: List<Size>) -> Node { Node { is_goal: false, links } }

test "a loop alone reaches nothing" {
  routes = Routes([linking_to([1]), linking_to([0]), linking_to([2]), goal()])
  expect routes.route(0) is none and routes.route(1) is none and routes.route(2) is none
  expect routes.route(3) == [3]
}

test "a loop with a way out reaches the goal from all of its nodes" {
  routes = Routes([linking_to([1, 2]), linking_to([0]), goal()])
  expect routes.route(0) == [0, 2] and routes.route(1) == [1, 0, 2]
}

test "the route is the shortest, and then the first" {
  routes = Routes([linking_to([1, 3, 2]), linking_to([2]), goal(), goal()])
  expect routes.route(0) == [0, 3]
}

test "a goal's own links don't lead back to it" {
  routes = Routes([Node { is_goal: true, links: [1] }, linking_to([])])
  expect routes.reaches_goal(0) and not routes.reaches_goal(1)
}
