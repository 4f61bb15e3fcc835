fn request(worker: WorkerId, take body: Body) -> Message {
  Message { from: :worker(worker), to: :antenna(5), body }
}

test "each subscriber gets the samples once, until it unsubscribes" {
  var source = Source(5)
  for worker in [1, 2, 2] {
    expect source.receive(request(worker, :subscribe)) is :subscribed
  }

  for worker in [1, 1] {
    expect source.receive(request(worker, :unsubscribe)) is :unsubscribed
  }

  expect source.stream(Frozen.of([3])).map(message => message.to) == [:worker(2)]
}
