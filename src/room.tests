import ./pairing { Reader }
import ./survey { Tally }

const old_text = "Ban cars?\nAn earlier release drew this.\n"

// Yes made a point that No understood, and they have a draft that this release wouldn't draw.
fn room_with_old_draft() -> Room {
  ann = Reader { key: "ann", answers: [:yes, :no] }
  bo = Reader { key: "bo", answers: [:no, :no] }
  pair = pairing.pair(ann, bo) else panic("they differ and agree")
  var room = Room(Topic(pair, ["Ban cars?", "Close zoos?"], [Tally {}, Tally {}]))
  _ = room.act(:yes, :move(:point("Cars are loud.")))
  _ = room.act(:no, :move(:say_back("You dislike the noise.")))
  _ = room.act(:yes, :move(:accept(1, 1)))
  _ = room.act(:no, :move(:end))
  room.draft = Draft { number: 1, text: old_text }
  room
}

test "a draft from an earlier release is shown and published as it was drawn" {
  var room = room_with_old_draft()
  for side in Side.all {
    expect room.current_record() == old_text and room.agreed_record() is none
    _ = room.act(side, :approve(1))
  }

  expect room.current_record() == old_text and room.agreed_record() == old_text
}

test "a rewording replaces such a draft, and either reader's approval" {
  var room = room_with_old_draft()
  approver = each(Side.all)
  _ = room.act(approver, :approve(1))
  _ = room.act(:yes, :move(:reword(1, "Cars are noisy.")))
  expect room.current_record().contains("said  > Cars are noisy.\n")
  expect room.draft?.number == 2 and not room.is_approved_by(approver)
}

test "a concession replaces such a draft, and its approval" {
  var room = room_with_old_draft()
  _ = room.act(:yes, :approve(1))
  _ = room.act(:no, :move(:concede(1, 1)))
  expect room.current_record().contains("#1 Yes makes a point: CONCEDED\n")
  expect room.draft?.number == 2 and not room.is_approved_by(:yes)
}
