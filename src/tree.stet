// A B+ tree in the pager's pages. A tree is named by its root's page, which never moves.
//
// A branch has an entry for each child. Its key is the least that the child may hold, and its value
// is the child's page number.
import leb128
import ./page { Damaged, Key, Node, Number, node_capacity }
import ./pager { Pager }

// A node that's smaller than this is merged with a neighbor.
const min_node_size = node_capacity / 4

const least_key: Key = (0, 0)

fn broken(number: Number) -> Damaged { Damaged { what: "page {number} doesn't fit its tree" } }

fn put_child(edit branch: Node, key: Key, child: Number) {
  var value = List<u8>()
  leb128.put(edit value, u64(child))
  branch.put(key, value)
}

fn child_of(branch: Node, position: Int) -> Number? {
  if not 0 <= position < branch.count() { return none }
  var at = 0
  Number.of(try leb128.read(branch.value(position), edit at))
}

// One node on the way down to a key. All of its keys are below `end`.
data Stop { number: Number, level: u8, position: Int, end: Key? }

// Returns the child of the branch `stop` that covers `key`.
fn descend(edit pager: Pager, stop: Stop, key: Key) -> Stop {
  child = pager.read_node(stop.number, node => {
    after = node.position(key)
    position = if node.key(after) == key { after } else { after - 1 }
    number = try child_of(node, position)
    end = node.key(position + 1) else stop.end
    some(Stop { number, level: stop.level - 1, position, end })
  }) else fail broken(stop.number)

  // Since the level falls each time, a damaged tree can't lead around in a circle.
  if pager.read_node(child.number, node => node.level) != child.level { fail broken(child.number) }
  child
}

fn top(edit pager: Pager, root: Number) -> Stop {
  Stop { number: root, level: pager.read_node(root, node => node.level), position: 0, end: none }
}

fn leaf_for(edit pager: Pager, root: Number, key: Key) -> Stop {
  var stop = top(edit pager, root)
  while stop.level > 0 { stop = descend(edit pager, stop, key) }
  stop
}

pub fn get(edit pager: Pager, root: Number, key: Key) -> List<u8>? {
  leaf = leaf_for(edit pager, root, key)
  pager.read_node(leaf.number, node => some(copy node.value(try node.find(key))))
}

// Returns the least key in the tree that's `least` or greater.
pub fn first_key(edit pager: Pager, root: Number, least: Key) -> Key? {
  var from = least
  loop {
    leaf = leaf_for(edit pager, root, from)
    found = pager.read_node(leaf.number, node => node.key(node.position(from)))
    if found is not none { return found }
    from = try leaf.end
  }
}

pub fn keys(edit pager: Pager, root: Number) -> List<Key> {
  var found = List<Key>(), next: Key? = least_key
  while next is some(from) {
    leaf = leaf_for(edit pager, root, from)
    found.append(pager.read_node(leaf.number, node => node.keys()))
    next = leaf.end
  }

  found
}

// Adds an entry, or replaces its value.
pub fn put(edit pager: Pager, root: Number, key: Key, value: [u8]) {
  leaf = leaf_for(edit pager, root, key)
  edit node = pager.node_to_change(leaf.number)
  node.put(key, value)
  if needs_balancing(node, leaf.number == root) { rebalance(edit pager, root, key) }
}

// Does nothing if the key isn't there.
pub fn remove(edit pager: Pager, root: Number, key: Key) {
  leaf = leaf_for(edit pager, root, key)
  at = pager.read_node(leaf.number, node => node.find(key)) else return
  edit node = pager.node_to_change(leaf.number)
  node.remove(at)
  if needs_balancing(node, leaf.number == root) { rebalance(edit pager, root, key) }
}

fn needs_balancing(node: Node, is_root: Bool) -> Bool {
  node.size() > node_capacity or (node.size() < min_node_size and not is_root)
}

// Mends the sizes of the nodes on the way to `key`, from the leaf up.
fn rebalance(edit pager: Pager, root: Number, key: Key) {
  var path: List<Stop> = [top(edit pager, root)]
  while path[path.size - 1].level > 0 { path.push(descend(edit pager, path[path.size - 1], key)) }
  for depth in reverse 1..path.size {
    stop = path[depth]
    parent = path[depth - 1].number
    if pager.read_node(stop.number, node => node.size()) < min_node_size {
      merge(edit pager, parent, max(stop.position, 1))
    } else {
      split_if_full(edit pager, parent, stop.number)
    }
  }

  node = pager.node(root)
  if node.size() > node_capacity {
    level = node.level + 1
    child = pager.allocate(node)
    pager.node_to_change(root) = Node.new(level)
    put_child(edit pager.node_to_change(root), least_key, child)
    split_if_full(edit pager, root, child)
  } else if node.level > 0 and node.count() == 1 {
    only_child = pager.release(child_at(edit pager, root, 0))
    pager.node_to_change(root) = only_child
  }
}

fn child_at(edit pager: Pager, parent: Number, position: Int) -> Number {
  pager.read_node(parent, node => child_of(node, position)) else fail broken(parent)
}

fn split_if_full(edit pager: Pager, parent: Number, child: Number) {
  if pager.read_node(child, node => node.size()) <= node_capacity { return }
  upper = pager.node_to_change(child).split()
  key = upper.key(0) else panic("neither half of a full node is empty")
  sibling = pager.allocate(upper)
  put_child(edit pager.node_to_change(parent), key, sibling)
}

// Moves the entries of the child at `position` to the one before it. If that overfills it, it's
// split again, which evens the two out.
fn merge(edit pager: Pager, parent: Number, position: Int) {
  lower = child_at(edit pager, parent, position - 1)
  upper = pager.release(child_at(edit pager, parent, position))
  pager.node_to_change(parent).remove(position)
  pager.node_to_change(lower).append(upper)
  split_if_full(edit pager, parent, lower)
}

// Checks the tree's order and levels, and returns the numbers of its pages.
pub fn check(edit pager: Pager, root: Number) -> List<Number> {
  var numbers = List<Number>()
  var waiting: List<(Key, Stop)> = [(least_key, top(edit pager, root))]
  while waiting.pop() is some((start, stop)) {
    numbers.push(stop.number)
    node = pager.node(stop.number)
    if stop.level > 0 and node.key(0) != start { fail broken(stop.number) }
    for key in node.keys() {
      if key < start or (stop.end is some(end) and key >= end) { fail broken(stop.number) }

      if stop.level > 0 { waiting.push((key, descend(edit pager, stop, key))) }
    }
  }

  numbers
}
