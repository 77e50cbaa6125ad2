import ./world_file

// The border is between columns 4 and 5, and the margin is 2.
const strip: Str = """
  terrain ..........
  cell 5 by 1
  owners AB
  character ann at 4,0 carrying key
  route ann 9,0
  """

fn new_server(id: ServerId) -> Server { Server.new(id, world_file.parse(strip)) }
fn Server.packet(self, now: Int) -> Packet { @packets(['A', 'B'], now)[0] }
fn Server.has_ann(self) -> Bool { @ledger.holdings.characters.has("ann") }

test "a character is handed over on its first step past the margin" {
  var a = new_server('A'), b = new_server('B')
  _ = a.receive(b.packet(0), 1)
  expect a.take_turn(1) is [:changed_cell("ann", _, _)]
  expect a.take_turn(2).is_empty()
  expect a.take_turn(3) is [:gave(_, 'B', :strayed)]
  expect not a.has_ann() and not b.has_ann()

  expect b.receive(a.packet(3), 4) is some(:took(_, 'A'))
  expect b.receive(a.packet(3), 4) is none
  expect b.ledger.holdings.characters["ann"].inventory == ["key"]
}

test "a character stays in play while its next server is silent" {
  var a = new_server('A')
  for now in 1..=9 { _ = a.take_turn(now) }
  expect a.ledger.holdings.characters["ann"].at.x == 9

  _ = a.receive(new_server('B').packet(9), 10)
  expect a.take_turn(10) is [:gave(_, 'B', :strayed)]
}
