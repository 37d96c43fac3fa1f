const hall = Block { x: 0, y: -5, width: 10, depth: 5, height: 6.2 }
const tower = Block { x: 20, y: -5, width: 4, depth: 4, height: 30 }
const base = BaseDesign { revision: 1, blocks: [hall, tower] }

test "each measure of a block may change by half a meter, either way" {
  change: Meters = each(-0.51, -0.5, 0, 0.5, 0.51)
  changed = each(
    Block { ..tower, x: tower.x + change },
    Block { ..tower, y: tower.y + change },
    Block { ..tower, width: tower.width + change },
    Block { ..tower, depth: tower.depth + change },
    Block { ..tower, height: tower.height + change },
  )

  expect base.admits_as_minor([hall, changed]) == (change != -0.51 and change != 0.51)
}

test "a minor revision has as many blocks, in the same order" {
  expect not base.admits_as_minor([hall])
  expect not base.admits_as_minor([hall, tower, tower])
  expect not base.admits_as_minor([tower, hall])
}
