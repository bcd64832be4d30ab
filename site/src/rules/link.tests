import ./catalog { topics }
import ./samples { excluded, required }

test "picks read back from a link" (wanted: List<Pick>) {
  picks = Picks.of(wanted)
  expect read_picks(write_picks(picks)) == picks
}

test "no two topics share a name" {
  expect Set.of(topics.map(it => it.word())).size == topics.size
}

test "a damaged link keeps what makes sense" {
  expect read_picks("pasta..caviar.-.drinks.--tea.-drinks").all
    == [required(:product(:pasta)), excluded(:category(:drinks))]
}

test "a link with too many picks keeps its first six" {
  expect write_picks(read_picks("milk.eggs.-tea.rice.soap.dairy.beer.-milk"))
    == "-milk.eggs.-tea.rice.soap.dairy"
}
