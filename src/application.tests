import ./dates { march, noon, weekdays_only }

fn agencies() -> Agencies {
  Map.of_pairs([
    ("fire", Agency { days: 5, parts: ["exits", "access"] }),
    ("roads", Agency { days: 10, parts: ["access"] }),
    ("water", Agency { days: 15, parts: ["drains"] }),
  ])
}

// Returns the agencies that are sent a referral.
fn Application.amend(edit self, revision: Revision, parts: List<(Text, Text)>) -> List<Text> {
  @take_plans(revision, Map.of_pairs(parts), revision, noon(1), agencies()).keys()
}

fn lodged() -> Application {
  var application = Application()
  expect application.amend(1, [("exits", "a"), ("access", "a")]) == ["fire", "roads"]
  application
}

test "an amendment is referred for the parts that it changes, adds or removes" {
  var application = lodged()
  expect application.amend(2, [("exits", "b"), ("access", "a")]) == ["fire"]
  expect application.amend(3, [("exits", "b"), ("access", "a"), ("drains", "a")]) == ["water"]
  expect application.amend(4, [("exits", "b"), ("drains", "a")]) == ["fire", "roads"]
  expect application.amend(5, [("drains", "a"), ("exits", "b"), ("paint", "a")]) == []
}

test "a referral lists only the agency's parts that changed" {
  var application = lodged()
  parts: Parts = Map.of_pairs([("exits", "b"), ("access", "a"), ("drains", "a")])
  expect application.take_plans(2, parts, 2, noon(1), agencies())["fire"]
    == Referral { revision: 2, allowed_days: 5, parts: ["exits"] }
}

test "plans that aren't newer change nothing" {
  var application = lodged()
  expect application.amend(1, [("exits", "b")]) == []
  expect application == lodged()
}

test "an approval stands only where the amendment changed nothing" {
  var application = lodged()
  receipt = Receipt { at: noon(1), day: march(1) }
  for agency in ["fire", "roads"] {
    _ = application.update_review(agency, :received(1, 0, receipt))
  }

  _ = application.amend(2, [("exits", "b"), ("access", "a")])

  approval = Decision {
    seq: 1,
    revision: 1,
    verdict: :approved,
    comment: "",
    at: noon(3),
    responded_on: march(3),
  }

  expect application.update_review("fire", :decided(approval)) == :taken
  expect application.update_review("roads", :decided(approval)) == :taken
  expect application.update_review("water", :decided(approval)) == :unmatched
  expect application.reviews.map((_, review) => review.status(weekdays_only(), march(3)))
    == [:referring, :approved]
}
