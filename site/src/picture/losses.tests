import ../helpers { grown }
import ../tree/examples { Example }

const close_up = Camera { scale: 100.0, foot: 600.0 }

test "the pollard has a ghost for each shoot that its caption says it has lost" {
  life = grown(Example.pollard.plan(), 80)
  lost = life.years.sum(tree => tree.tally.shed + tree.tally.sawn.sum())
  expect draw_ghosts(life, 80, close_up).marks.size == lost
}
