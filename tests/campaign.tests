import big { Nat }
import randomstrings { Campaign }
import ./samples { nat, nine_codes, pins }

const nine: List<Text> = ["A1", "A2", "B1", "1A", "1B", "12", "2A", "2B", "21"]

fn issued_of_nine(campaign: Campaign) -> List<Text> {
  nine.filter(text => campaign.is_issued(text))
}

test "a repeated entry counts once, and an invalid one is only reported" {
  campaign = Campaign(nine_codes(), ["21", "a1", "A1", "B2", "21", "1B", "a1"])
  expect campaign.remaining() == nat(6)
  expect campaign.invalid_entries() == ["a1", "B2"]
  expect issued_of_nine(campaign) == ["A1", "1B", "21"]
  expect not campaign.is_issued(each("B2", "a1", "A1 ", ""))
}

test "a campaign starts from nothing, or from everything" {
  fresh = Campaign(nine_codes(), [])
  expect fresh.remaining() == nat(9) and issued_of_nine(fresh) == []

  spent = Campaign(nine_codes(), nine)
  expect spent.remaining() == nat(0) and issued_of_nine(spent) == nine
  expect spent.invalid_entries() == []
}

test "the number remaining is exact beyond a machine word" {
  campaign = Campaign(pins(40), ["0".repeat(40), "9".repeat(40)])
  expect campaign.remaining().add(nat(2)) == Nat.from_u64(10).pow(40)
}
