import ./world_file

// The border is between columns 4 and 5, and the margin is 2.
const strip: Str = """
  terrain ..........
  cell 5 by 1
  owners AB
  character ann at 4,0 carrying key
  route ann 9,0
  """

fn new_server(id: ServerId) -> Server { Server.new(id, world_file.parse(strip)) }
fn Server.packet(self, now: Int) -> Packet { @packets(['A', 'B'], now)[0] }
fn Server.has_ann(self) -> Bool { @ledger.holdings.characters.has("ann") }

test "a character is handed over on its first step past the margin" {
  var a = new_server('A'), b = new_server('B')
  _ = a.receive(b.packet(0), 1)
  expect a.take_turn(1) is [:changed_cell("ann", _, _)]
  expect a.take_turn(2).is_empty()
  expect a.take_turn(3) is [:gave(_, 'B', :strayed)]
  expect not a.has_ann() and not b.has_ann()

  expect b.receive(a.packet(3), 4) is some(:took(_, 'A'))
  expect b.receive(a.packet(3), 4) is none
  expect b.ledger.holdings.characters["ann"].inventory == ["key"]
}

test "a character stays in play while its next server is silent" {
  var a = new_server('A')
  for now in 1..=9 { _ = a.take_turn(now) }
  expect a.ledger.holdings.characters["ann"].at.x == 9

  _ = a.receive(new_server('B').packet(9), 10)
  expect a.take_turn(10) is [:gave(_, 'B', :strayed)]
}

test "a peer is suspected so many ticks after its last packet, or after a start or a restart" {
  var a = Server.new('A', world_file.parse("{strip}\ntakeover after 9"))
  expect not a.suspects('B', 8) and a.suspects('B', 9) and a.suspects('B', 10)

  // The packet is an old one, and its news is forgotten long before the silence counts.
  _ = a.receive(new_server('B').packet(0), 11)
  _ = a.take_turn(19)
  expect not a.suspects('B', 19) and a.suspects('B', 20)

  a.crash()
  expect not a.is_running() and not a.suspects('B', 25)
  a.restart(30)
  expect a.is_running() and not a.suspects('B', 38) and a.suspects('B', 39)
}

test "without a takeover line, no peer is ever suspected" {
  expect not new_server('A').suspects('B', 1_000_000_000)
}
