import ./share { Limits, Share }

fn member(bad: [Antenna], arrived: [Antenna] = []) -> Frozen<Member> {
  Frozen.of(Member {
    id: 0,
    share: Share(Limits { feeds: 2, pairs: 1 }),
    receiving: Set.of(arrived),
    arrived: Set.of(arrived),
    bad_links: BadLinks { antennas: Set.of(bad), collector: true },
  })
}

fn links_that_count(members: [Frozen<Member>]) -> List<List<Antenna>> {
  ignore_dead_antennas(members).map(each => each.bad_links.antennas.keys())
}

test "an antenna is dead once two workers have a bad link to it" {
  expect links_that_count([member([0, 1]), member([])]) == [[0, 1], []]
  expect links_that_count([member([0, 1]), member([1, 2])]) == [[0], [2]]
}

test "an antenna whose samples reached anyone isn't dead" {
  expect links_that_count([member([1]), member([1]), member([], arrived: [1])]) == [[1], [1], []]
}

test "the collector is never taken for dead" {
  expect ignore_dead_antennas([member([1]), member([1])]).all(each => each.bad_links.collector)
}

test "a lack of slots makes no antenna dead, and still counts where one is" {
  short = Frozen.of(Member { ..member([]).value, slotless: Set.of([1]) })
  expect links_that_count([member([1]), short, short]) == [[1], [], []]
  expect ignore_dead_antennas([member([1]), member([1]), short])[2].slotless.has(1)
}
