// Shares out some marbles among cups that may want more than there are.

pub fn ration(wanted: [Size], marbles: Size) -> List<Size> {
  claim result.size == wanted.size and result.sum() == min(wanted.sum(), marbles)
  claim every cup, count in result { count <= wanted[cup] }

  // However far along the wall you count, the cups so far have their share, rounded down.
  claim if wanted.sum() <= marbles {
    result == wanted
  } else {
    every end in 0..=wanted.size {
      0 <= wanted[..end].sum() * marbles - result[..end].sum() * wanted.sum() < wanted.sum()
    }
  }

  total = wanted.sum()
  if total <= marbles { return wanted }

  // What's left over from each cup's share is carried on to the next.
  var shares = List<Size>(), carried = 0
  for cup, count in wanted {
    invariant 0 <= carried < total
      and shares.sum() * total + carried == wanted[..cup].sum() * marbles
    invariant shares.size == cup and every done, share in shares { share <= wanted[done] }
    invariant every end in 0..=cup {
      0 <= wanted[..end].sum() * marbles - shares[..end].sum() * total < total
    }

    due = count * marbles + carried
    shares.push(due / total)
    carried = due % total
  }

  shares
}

test ration {
  [2, 0, 3], 5          => [2, 0, 3]
  [2, 0, 3], 9          => [2, 0, 3]
  [4, 0, 2, 6], 6       => [2, 0, 1, 3]
  [1, 1, 1, 1, 1, 1], 2 => [0, 0, 1, 0, 0, 1]
  [5, 5], 0             => [0, 0]
}
