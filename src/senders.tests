fn sender(number: Int) -> Endpoint { Endpoint { address: :v4(u32(number)), port: 5000 } }

test "numbers have to rise, with or without gaps, for each sender separately" {
  var senders = Senders()
  admissions = [5, 5, 4, 9, 6, 10].map(sequence => senders.admit(sender(0), Sequence(sequence), 0))
  expect admissions == [:fresh, :stale, :stale, :fresh, :stale, :fresh]
  expect senders.admit(sender(1), 1, 0) == :fresh
  expect senders.admit(sender(0), 10, 1_000_000) == :stale
}

test "a full table makes room only by forgetting those who've been quiet for two minutes" {
  var senders = Senders()
  for number in 0..max_senders { expect senders.admit(sender(number), 1, 0) == :fresh }

  newcomer = sender(max_senders)
  expect senders.admit(newcomer, 1, 11_999) == :no_room
  expect senders.admit(sender(0), 2, 11_999) == :fresh
  expect senders.admit(newcomer, 1, 12_000) == :fresh
  expect senders.last_sequence(sender(0)) == 2 and senders.last_sequence(sender(1)) == 0
}
