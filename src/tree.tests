import random
import system { FakeDisk }

with Fs, Disk, FileInfo, FileControl = FakeDisk.new()

const root = 1

fn new_tree() -> Pager {
  pager.create("db", [Node.new(0)])
  pager.open("db")
}

fn keys_both_ways(edit pages: Pager) -> List<Key> {
  var found = List<Key>(), from = least_key
  while first_key(edit pages, root, from) is some(key) {
    found.push(key)
    from = (key.0, key.1 + 1)
  }

  expect found == keys(edit pages, root)
  found
}

// A tree of up to 895 pages has one page of ledger, which comes after its root.
const ledger = 2

// Each other page but the header is in the tree or on the free list, and only once.
fn expect_no_lost_pages(edit pages: Pager) {
  var numbers = check(edit pages, root) + [ledger], free = pages.header().first_free
  while free != 0 {
    numbers.push(free)
    free = pages.next_free(free)
  }

  expect numbers.sorted() == List.filled_by(pages.header().page_count - 1, i => Number(i + 1))
}

test "a tree agrees with a Map, as it grows and shrinks" (seed: u32) {
  var pages = new_tree(), model = Map<Key, List<u8>>(), rng = random.new(seed)
  for puts_in_ten in [9, 5, 1] {
    for _ in 0..300 {
      key: Key = (rng.below(12), rng.below(12))
      if rng.below(10) < puts_in_ten {
        length = if rng.below(3) == 0 { page.max_value_size } else { rng.below(400) }
        model[key] = List.filled(length, u8(rng.below(256)))
        put(edit pages, root, key, model[key])
      } else {
        model.swap_remove(key)
        remove(edit pages, root, key)
      }
    }

    pages.commit()
    pages = pager.open("db")
    expect keys_both_ways(edit pages) == model.keys().sorted()
    for key, value in model { expect get(edit pages, root, key) == value }
    expect get(edit pages, root, (12, 0)) is none
    expect_no_lost_pages(edit pages)
  }
}

test "a tree of three levels shrinks back to its root, in any order" {
  count = 1999
  stride = each(1, count - 1, 777)
  order = List.filled_by(count, i => Key((1 << 50, (1 << 50) + i * stride % count)))
  var pages = new_tree()
  for key in order {
    put(edit pages, root, key, List.filled(page.max_value_size, u8(1)))
  }

  expect pages.node(root).level == 2
  expect keys_both_ways(edit pages) == order.sorted()

  for done, key in order {
    remove(edit pages, root, key)
    if done % 500 == 499 {
      expect keys_both_ways(edit pages) == order[done + 1..].sorted()
      expect_no_lost_pages(edit pages)
    }
  }

  expect check(edit pages, root) == [root] and keys_both_ways(edit pages) == []
  expect_no_lost_pages(edit pages)
}

fn make_root_a_branch(edit pages: Pager, children: [(Key, Number)]) {
  edit branch = pages.node_to_change(root)
  branch = Node.new(1)
  for (key, child) in children { put_child(edit branch, key, child) }
}

test "a branch that leads to itself is reported" {
  var pages = new_tree()
  make_root_a_branch(edit pages, [(least_key, root)])
  expect get(edit pages, root, (1, 1)) fails Damaged { what: "page 1 doesn't fit its tree" }
}

test "a key that's in the wrong leaf is reported" {
  var pages = new_tree(), leaf = Node.new(0)
  leaf.put((7, 0), [])
  leaves = [0, 1].map(_ => pages.allocate(leaf))
  make_root_a_branch(edit pages, [(least_key, leaves[0]), ((5, 0), leaves[1])])
  expect check(edit pages, root) fails Damaged { what: "page 3 doesn't fit its tree" }
}
