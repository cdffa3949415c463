const start = Moment.epoch()

test "each text counts for 24 hours, so steady use never runs out, and no day holds more" {
  var allowances = Allowances.new()
  sender = Sender { address: "1", per_day: 3 }
  for at in 0..30 {
    now = start + 8h * at
    if at >= 3 {
      expect allowances.spend(sender, now - 1ms, :too_many_texts) fails :too_many_texts
    }

    allowances.spend(sender, now, :too_many_texts)
  }
}

test "however many addresses there are, and however alike, each has its own allowance" {
  var allowances = Allowances.new()
  for number in reverse 0..2_000 {
    sender = Sender { address: "{number}", per_day: 2 }
    for _ in 0..2 { allowances.spend(sender, start, :too_many_texts) }

    expect allowances.spend(sender, start, :too_many_texts) fails :too_many_texts
  }
}
