// Finds the strongly connected components of a graph, by Gabow's path-based search, and what its
// nodes can reach. The graph library gives the same answers, but claims nothing about them, and the
// reading order rests on them.

// Returns the number of each node's component, given the nodes that each leads to. They're numbered
// as they're finished by a depth-first search, which takes the nodes and their edges in order.
pub fn number(edges: [List<Size>]) -> List<Size> {
  proved require is_graph(edges)
  claim result.size == edges.size

  // No edge leads to a higher number.
  claim every node, targets in edges {
    every target in targets { result[target] <= result[node] }
  }

  // Nodes have the same number only if each can reach the other.
  claim every one in 0..edges.size {
    every other in 0..edges.size {
      if result[one] == result[other] { reaches(edges, one, other) }
    }
  }

  to_visit = List.filled_by(edges.size, at => Size(edges.size - 1 - at))
  prove every node in 0..edges.size { to_visit[edges.size - 1 - node] == node }
  var search = Search { edges, marks: List.filled(edges.size, Mark.unseen), to_visit }
  while not search.is_finished() { search.step() }

  search.marks.map(mark => match mark {
    :done(component) => component
    else => panic("the search finishes every node")
  })
}

// Returns, for each node, whether it's one of `starts` or there's a path to it from one.
pub fn reached_from(edges: [List<Size>], starts: [Size]) -> List<Bool> {
  proved require is_graph(edges), every start in starts { start < edges.size }
  claim result.size == edges.size, is_closed(edges, result), every start in starts { result[start] }
  claim every node, is_marked in result {
    if is_marked { any_reaches(edges, starts, node) }
  }

  var is_reached = List.filled(edges.size, false), to_visit = copy starts
  while to_visit.pop() is some(node) {
    invariant every next in to_visit { next < edges.size and any_reaches(edges, starts, next) }
    invariant every start in starts { is_reached[start] or to_visit.has(start) }
    invariant every done, is_marked in is_reached {
      if is_marked {
        any_reaches(edges, starts, done)
          and every target in edges[done] { is_reached[target] or to_visit.has(target) }
      }
    }

    if not is_reached[node] {
      is_reached[node] = true
      to_visit.extend(edges[node])
    }
  }

  is_reached
}

type Mark = unseen | open(at: Size) | done(component: Size)

// Open nodes that can all reach each other. They begin at `first_node` in the search's `open`, and
// the targets that they have left begin at `first_visit` in its `to_visit`.
data Group { first_node: Size, first_visit: Size }

// The groups are a path, on which each leads to the next. The last of `to_visit` is visited next.
type Search {
  edges: [List<Size>],
  marks: List<Mark>,
  to_visit: List<Size>,
  open: List<Size> = [],
  groups: List<Group> = [],
  finished_count: Size = 0,
}
  // The marks agree with the lists.
  claim is_graph(@edges), @marks.size == @edges.size
  claim every node in @to_visit { node < @edges.size }
  claim every at, node in @open { node < @edges.size and @marks[node] == :open(at) }
  claim every node, mark in @marks {
    match mark {
      :unseen => @to_visit.has(node)
      :open(at) => at < @open.size and @open[at] == node
      :done(component) => component < @finished_count
    }
  }
  // The groups divide up the open nodes.
  claim @open.size == 0 or (@groups.size > 0 and @groups[0].first_node == 0)
  claim every index, group in @groups {
    group.first_node < @open.size
      and group.first_visit <= @to_visit.size
      and every earlier in 0..index {
        @groups[earlier].first_node < group.first_node
          and @groups[earlier].first_visit <= group.first_visit
      }
  }
  // A finished node leads only to nodes that finished no later.
  claim every node, mark in @marks {
    if mark is :done(component) {
      every target in @edges[node] { @marks[target] is :done(lower) and lower <= component }
    }
  }
  // An edge from a group to an earlier one, or to an unseen node, is still to be visited.
  claim every group in @groups {
    every at in group.first_node..@open.size {
      every target in @edges[@open[at]] {
        @marks[target] is :done(_)
          or (@marks[target] is :open(place) and place >= group.first_node)
          or any visit in group.first_visit..@to_visit.size { @to_visit[visit] == target }
      }
    }
  }
  // A component's nodes reach each other.
  claim every one in 0..@marks.size {
    every other in 0..@marks.size {
      if @marks[one] is :done(_) and @marks[one] == @marks[other] { reaches(@edges, one, other) }
    }
  }
  // A group's first node reaches all that was found after it, and is reached from every open node
  // up to the group's end.
  claim every index, group in @groups {
    first = @open[group.first_node]
    end = if index + 1 < @groups.size { @groups[index + 1].first_node } else { @open.size }
    (every at in group.first_node..@open.size { reaches(@edges, first, @open[at]) })
      and (every at in group.first_visit..@to_visit.size { reaches(@edges, first, @to_visit[at]) })
      and every at in 0..end { reaches(@edges, @open[at], first) }
  }
  claim every method { @edges == old @edges }

fn Search.is_finished(self) -> Bool { @groups.is_empty() and @to_visit.is_empty() }

fn Search.step(edit self) {
  if @groups.last() is some(group) and group.first_visit == @to_visit.size {
    @finish_group()
  } else {
    @visit_next()
  }
}

fn Search.visit_next(edit self) {
  proved require every group in @groups { group.first_visit < @to_visit.size }

  node = @to_visit.pop() else panic("an unfinished search has a node to visit")
  match @marks[node] {
    :unseen => {
      proof reaches_neighbors(@edges, node)
      @groups.push(Group { first_node: @open.size, first_visit: @to_visit.size })
      @marks[node] = :open(@open.size)
      @open.push(node)
      @to_visit.append(@edges[node].reversed())
    }

    // This closes a circle, which joins the node's group and all the later ones.
    :open(at) => {
      joined = @groups.find_last_where(group => group.first_node <= at)
        else panic("an open node is in a group")
      @groups.truncate(joined + 1)
    }
    :done(_) => {}
  }
}

// Makes a component of the last group, which has no targets left.
fn Search.finish_group(edit self) {
  proved require @groups.last() is some(group) and group.first_visit == @to_visit.size

  group = @groups.pop() else panic("there's a group to finish")
  for at in group.first_node..@open.size {
    invariant every node, mark in old @marks {
      is_passed = mark is :open(place) and group.first_node <= place < at
      @marks[node] == if is_passed { :done(@finished_count) } else { mark }
    }

    @marks[@open[at]] = :done(@finished_count)
  }

  @open.truncate(group.first_node)
  @finished_count += 1
}

pub spec fn is_graph(edges: [List<Size>]) -> Bool {
  every targets in edges {
    every target in targets { target < edges.size }
  }
}

// There's a path from `start` to `end`: any set of nodes that no edge leaves has `end` if it has
// `start`.
pub spec fn reaches(edges: [List<Size>], start: Int, end: Int) -> Bool {
  opaque
  every is_inside: List<Bool> {
    if is_closed(edges, is_inside) and is_inside.get(start) == true { is_inside.get(end) == true }
  }
}

pub spec fn any_reaches(edges: [List<Size>], starts: [Size], end: Int) -> Bool {
  any start in starts { reaches(edges, start, end) }
}

pub spec fn is_closed(edges: [List<Size>], is_inside: [Bool]) -> Bool {
  every node, targets in edges {
    every target in targets {
      if is_inside.get(node) == true { is_inside.get(target) == true }
    }
  }
}

proof fn reaches_neighbors(edges: [List<Size>], node: Int) {
  require 0 <= node < edges.size
  claim reaches(edges, node, node)
  claim every target in edges[node] { reaches(edges, node, target) }
}

proof fn paths_join(edges: [List<Size>], start: Int, middle: Int, end: Int) {
  about reaches(edges, start, middle), reaches(edges, middle, end)
  claim if reaches(edges, start, middle) and reaches(edges, middle, end) {
    reaches(edges, start, end)
  }
}

pub proof fn stays_inside(edges: [List<Size>], is_inside: [Bool], start: Int, end: Int) {
  require is_inside.size <= 1 << 48, is_closed(edges, is_inside), reaches(edges, start, end)
  claim if is_inside.get(start) == true { is_inside.get(end) == true }
}
