import ./geometry/matrix { Matrix }

fn element(name: Str) -> Element {
  Element { name, namespace: svg.namespace, attributes: [], children: [], line: 1 }
}

fn path(own: Look = Look {}) -> Item { :leaf(own, :shape(element("path"))) }

fn group(own: Look, children: [Item]) -> Item {
  :group(own, Group { shell: element("g") }, children)
}

fn moved(e: F64) -> Look { Look { transform: Matrix { e } } }
fn stroked(paint: Str) -> Look { Look { style: Map.of_pairs([("stroke", paint)]) } }

fn reason_for(item: Item, inherited: Look = Look {}) -> Reason? {
  if dissolve(item, inherited.style) is [:group(_, kept, _)] { kept.kept_because } else { none }
}

test "transforms add up, and the innermost style wins" {
  expect dissolve(group(moved(1.0), [path(), group(moved(2.0), [path(moved(4.0))])]), Map())
    == [path(moved(1.0)), path(moved(7.0))]
  expect dissolve(group(stroked("red"), [path(stroked("tan")), path()]), Map())
    == [path(stroked("tan")), path(stroked("red"))]
}

test "a group keeps its uneven scaling if a shape inside is stroked" {
  stretched = Look { transform: Matrix { a: 2.0 } }
  expect reason_for(group(stretched, [group(stroked("red"), [path()])])) is some(:uneven_scale(_))
  expect reason_for(group(stretched, [path()]), stroked("red")) is some(:uneven_scale(_))
  expect reason_for(group(stretched, [path(stroked("none"))]), stroked("red")) is none
}

test "a child that mustn't change keeps its group" {
  pinned: Item = :leaf(Look {}, :pinned(element("path")))
  expect reason_for(group(moved(1.0), [pinned])) is some(:holds_pinned(_))
  expect reason_for(group(Look {}, [pinned])) is none
  expect reason_for(group(Look {}, [:leaf(Look {}, :unsupported(element("a"), ""))]))
    is some(:holds_unsupported(_, _))
  expect reason_for(group(moved(9e11), [path(moved(9e11))])) is some(:extreme_scale)
}

fn named(name: Text) -> Look { Look { name: Frozen.of(name) } }

test "a dissolved group hands down its name, and the innermost wins" {
  inner = [path(), group(named("b"), [path()]), group(Look {}, [path()])]
  expect dissolve(group(named("a"), inner), Map())
    == [path(named("a")), path(named("b")), path(named("a"))]
}

test "no name gets into a kept group" {
  kept = Group { shell: element("g"), kept_because: :immovable("<title>") }
  expect dissolve(group(named("a"), [:group(named("b"), kept, [path()])]), Map())
    == [:group(named("b"), kept, [path()])]
}
