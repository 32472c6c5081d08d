// Lemmas that carry the rules for links over to the paths that follow them.

part of tracing

pub proof fn steps_avoid_each_other(paths: Paths, links: Links) {
  require paths.keep_to(links)

  claim every first: Step {
    every second: Step {
      if has_step(paths.chains, paths.loops, first)
          and has_step(paths.chains, paths.loops, second) {
        first.avoids(second, links.dots)
      }
    }
  } by {
    links_are_apart(links, first.from, first.to, second.from, second.to)
  }
}

proof fn walk_is_allowed(links: Links, path: [Int]) {
  require is_walk(links, path)

  claim links.limits.allows_chain(links.dots, path)
  claim if path.size >= 3 and links.neighbors[path[path.size - 1]].has(path[0]) {
    links.limits.allows_loop(links.dots, path)
  }
}
