// The claims take each fact's `needs` and `tone` as given, so a slip in one would leave them true.
fn names_where(is_wanted: fn(Fact) -> Bool) -> Text {
  Fact.all.filter(is_wanted).map(fact => Text(fact.name)).join(" ")
}

test "these are the things that she keeps until she's confiding, or warm" {
  expect names_where(fact => fact.needs == :confiding)
    == "pining strained ruth nursing_ruth longing daughter_gone ill for_nothing for_prayer "
      + "missed forgiven homesick afraid"
  expect names_where(fact => fact.needs == :warm)
    == "scraps caravan courting mended parted alone teenager apprentice_gone for_art for_money "
      + "forgotten echoed rooted come_here"
}

test "when she's closed, she speaks only of her work" {
  expect Fact.all.all(fact => fact.needs != :closed or fact.topic is :bowls | :clay | :glaze)
}

test "these are her sore subjects" {
  expect names_where(fact => fact.tone == :sore)
    == "salt_bowls soup_bowls porcelain scraps cobalt copper_red villa caravan pining strained "
      + "parted widowed nursing_ruth longing teenager daughter_gone apprentice_gone spectacles ill "
      + "for_money for_nothing unforgiven missed echoed homesick afraid"
}
